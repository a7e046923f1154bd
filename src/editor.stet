// Lets the administrator change the proposed line in their own editor.
import exec
import io
import user

// The edit has to be ignored, for this reason.
pub data NotEdited { message: Text }

// `problems` are shown as comments, since a full-screen editor hides the review.
pub fn edit_line(line: Str, problems: [Text]) -> Text {
  claim before user.any_editor(draft, _, _) { draft == draft_of(line, problems) }
  claim if succeeds {
    last user.any_editor returned :saved(draft) and result == line_of(draft)
  }

  outcome = user.any_editor(draft_of(line, problems), io.temp_folder(), ".txt") catch e {
    fail NotEdited { message: e.unquoted() }
  }

  message: Text = match outcome {
    :saved(draft) => return line_of(draft)
    :no_editor => "set VISUAL or EDITOR to name your editor"
    :failed(status) => "the editor {ending(status)}"
    :draft_left(path, status) => "the editor {ending(status)}, and what you saved is in {path}"
  }

  fail NotEdited { message }
}

fn ending(status: exec.ExitStatus) -> Text {
  match status {
    :exited(code) => "exited with {code}"
    :killed(signal) => "was killed by signal {signal}"
    else => "couldn't be run"
  }
}

fn draft_of(line: Str, problems: [Text]) -> Text {
  // An indent keeps a line that begins with # from being read back as a comment.
  var draft = if line.starts_with("#") { " {line}\n\n" } else { "{line}\n\n" }
  for problem in problems { draft.add("# problem: {problem}\n") }
  draft + "# Lines that begin with # are ignored, and the others are joined with spaces.\n"
}

fn line_of(draft: Str) -> Text {
  lines = draft.lines().filter(line => not line.starts_with("#") and not line.is_blank())
  lines.map(line => line.trim()).join(" ")
}

test "a draft that isn't changed gives back its line" {
  line = each("", "ro  a=\"b  c\"\td", "#odd ro", "a=1 #2", "a=".pad_end(5000, 'x'))
  expect line_of(draft_of(line, ["one", "two"])) == line
}

expect line_of("# note\nro \r\n\n  quiet a=\"b\nc\"\n# old=1") == `ro quiet a="b c"`

test "every line of a long draft is read" {
  words = List.filled_by(200, i => "a={i}")
  expect line_of(words.join(each("\n", "\n\n# note\n"))) == words.join(" ")
}
