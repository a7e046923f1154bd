// Lets the administrator change the proposed line in their own editor.
import exec
import io
import user

// The edit has to be ignored, for this reason.
pub data NotEdited { message: Text }

// `problems` are shown as comments, since a full-screen editor hides the review.
pub fn edit_line(line: Str, problems: [Text]) -> Text {
  claim before user.any_editor(contents, _, _) { contents == file_for(line, problems) }
  claim if succeeds {
    last user.any_editor returned :saved(contents) and result == line_in(contents)
  }

  outcome = user.any_editor(file_for(line, problems), io.temp_folder(), ".txt") catch e {
    fail NotEdited { message: e.unquoted() }
  }

  message: Text = match outcome {
    :saved(contents) => return line_in(contents)
    :no_editor => "set VISUAL or EDITOR to name your editor"
    :failed(status) => "the editor {ending(status)}"
    :draft_left(path, status) => "the editor {ending(status)}, and what you saved is in {path}"
  }

  fail NotEdited { message }
}

fn ending(status: exec.ExitStatus) -> Text {
  match status {
    :exited(code) => "exited with {code}"
    :killed(signal) => "was killed by signal {signal}"
    else => "couldn't be run"
  }
}

// The contents of the file that the editor is given.
fn file_for(line: Str, problems: [Text]) -> Text {
  // An indent keeps a line that begins with # from being read back as a comment.
  var contents = if line.starts_with("#") { " {line}\n\n" } else { "{line}\n\n" }
  for problem in problems { contents.add("# problem: {problem}\n") }
  contents + "# Lines that begin with # are ignored, and the others are joined with spaces.\n"
}

// The command line in a file that the editor has saved.
fn line_in(contents: Str) -> Text {
  lines = contents.lines().filter(line => not line.starts_with("#") and not line.is_blank())
  lines.map(line => line.trim()).join(" ")
}

test "a file that isn't changed gives back its line" {
  line = each("", "ro  a=\"b  c\"\td", "#odd ro", "a=1 #2", "a=".pad_end(5000, 'x'))
  expect line_in(file_for(line, ["one", "two"])) == line
}

expect line_in("# note\nro \r\n\n  quiet a=\"b\nc\"\n# old=1") == `ro quiet a="b c"`

test "every line of a long file is read" {
  words = List.filled_by(200, i => "a={i}")
  expect line_in(words.join(each("\n", "\n\n# note\n"))) == words.join(" ")
}
