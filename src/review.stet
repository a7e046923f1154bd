// Shows the administrator the proposed line, and asks what to do with it.
import io
import system
import unix { Terminal }
import ./aliases
import ./approval { Approved, Verdict }
import ./editor
import ./schema { Schema }

// A line whose aliases are yet to be replaced, and notes on where it came from.
pub data Draft { text: Text, notes: List<Text> = [] }

pub type Decision = confirmed(Approved) | needs_no_change | declined

table Answer | word: Str {
  yes        | "yes"
  revise     | "edit"
  no         | "no"
}

fn Answer.letter(self) -> Str { @word[..1] }

fn Answer.label(self) -> Text { "[{@letter()}]{@word[1..]}" }

pub fn decide(schema: Schema, first: Draft, current: Str) -> Decision {
  // The line is the one that was last shown, and the answer to that was yes.
  claim if succeeds and result is :confirmed(line) {
    last present(proposed: shown) returned :yes and shown == line.text
  }

  claim if succeeds and result is :confirmed(line) { approval.is_allowed(schema, line.text) }

  // A line with a problem is never called good.
  claim if succeeds and result is :needs_no_change { approval.is_allowed(schema, current) }

  // No edit is lost. The editor is given the line that was last shown.
  claim before editor.edit_line(line, _) {
    last present(proposed: shown) returned :revise and shown == line
  }

  // What's shown comes from the first draft, and then from each edit alone.
  // After an edit that failed, it's what was shown before.
  claim before present(proposed: proposed) {
    if editor.edit_line never called {
      proposed == aliases.replace_in(schema, first.text).text
    } else if last editor.edit_line returned _ {
      last editor.edit_line returned edited and proposed == aliases.replace_in(schema, edited).text
    } else {
      last present(proposed: shown) returned _ and proposed == shown
    }
  }

  var draft = first
  loop {
    invariant if editor.edit_line never called {
      draft.text == first.text
    } else if last editor.edit_line returned _ {
      last editor.edit_line returned edited and draft.text == edited
    } else {
      last present(proposed: shown) returned _
        and shown == aliases.replace_in(schema, draft.text).text
    }

    proposal = aliases.replace_in(schema, draft.text)
    verdict = approval.judge(schema, proposal.text)
    match (present(current, proposal.text, notes_on(draft, proposal), verdict), verdict) {
      (:yes, :approved(line)) => return :confirmed(line)
      (:revise, _) => {
        problems = verdict.problems().map(problem => problem.message())
        _ = {
          draft = Draft { text: editor.edit_line(proposal.text, problems) }
        } catch e {
          say("The line wasn't edited: {e.message}")
        }

        say("")
      }
      (:no, :approved(line)) if line.text == current => return :needs_no_change
      else => return :declined
    }
  }
}

fn notes_on(draft: Draft, proposal: aliases.Proposal) -> List<Text> {
  draft.notes + proposal.changes.map(change => change.message())
}

fn present(current: Str, proposed: Str, notes: [Text], verdict: Verdict) -> Answer {
  // The whole line is printed before the question, and the answer is the one that was given to it.
  claim before ask {
    any say(line) returned _ { line == "Proposed: {proposed}" }
  }

  claim if succeeds { last ask returned answer and answer == result }

  show(current, proposed, notes, verdict)
  if verdict is :refused(_) {
    ask("This line can't be written.", [:revise, :no])
  } else if proposed == current {
    ask("The entry needs no change.", [:revise, :no])
  } else {
    ask("Replace the entry?", [:yes, :revise, :no])
  }
}

// Shows one of several entries, and returns the verdict on the line that's proposed for it.
pub fn show_entry(schema: Schema, draft: Draft, name: Str, current: Str) -> Verdict {
  // The whole line is printed, and it's the one that comes from the draft.
  claim if succeeds and result is :approved(approved) {
    approved.text == aliases.replace_in(schema, draft.text).text
      and approval.is_allowed(schema, approved.text)
      and any say(line) returned _ { line == "Proposed: {approved.text}" }
  }

  proposal = aliases.replace_in(schema, draft.text)
  verdict = approval.judge(schema, proposal.text)
  say("Entry:    {name}")
  show(current, proposal.text, notes_on(draft, proposal), verdict)
  say("")
  verdict
}

pub fn confirm_several(to_replace: Size, total: Size) -> Bool {
  claim if succeeds and result { last ask returned :yes }

  ask("Replace {to_replace} of {total} entries?", [:yes, :no]) is :yes
}

fn show(current: Str, proposed: Str, notes: [Text], verdict: Verdict) {
  say("Current:  {current}")
  say("Proposed: {proposed}")
  for note in notes { say("  note: {note}") }
  for problem in verdict.problems() { say("  problem: {problem.message()}") }
}

spec fn means_yes(line: [u8]) -> Bool {
  typed = line.utf8_lossy().trim().lower_ascii()
  typed == "y".bytes or typed == "yes".bytes
}

// The end of the input counts as no. So does an answer that wasn't offered, except at a terminal.
fn ask(question: Str, answers: [Answer]) -> Answer {
  claim if succeeds and result is :yes {
    last io.read_stdin_line returned some(line) and means_yes(line)
  }

  // Only a person can learn from being asked again. A program would say the same forever.
  claim before io.read_stdin_line {
    io.read_stdin_line never called or Terminal.is_terminal(:input) returned true
  }

  loop {
    io.write_stdout("{question} {answers.map(answer => answer.label()).join(", ")}: ")
    line = io.read_stdin_line(system.no_limit) else {
      say("")
      return :no
    }

    typed = line.utf8_lossy().trim().lower_ascii()
    for answer in answers {
      if typed == answer.letter() or typed == answer.word { return answer }
    }

    if not Terminal.is_terminal(:input) {
      say("that answer wasn't offered, so it counts as no")
      return :no
    }
  }
}

// Prints a line. What it quotes from a file can't move the cursor or reorder the text.
pub fn say(line: Str) {
  claim if succeeds {
    any io.write_stdout(printed) returned _ { printed == printable(line).bytes + ['\n'] }
  }

  io.write_stdout(printable(line) + "\n")
}

spec fn shown_as(c: Char) -> Char {
  if c.is_unsafe_to_print() and c != '\t' { '\u{fffd}' } else { c }
}

fn printable(line: Str) -> Text {
  // Every character is there, as itself or as a mark that stands for an unsafe one.
  claim result.bytes == line.chars.remaining().flat_map(c => "{shown_as(c)}".bytes)

  var text = ""
  for c in line.char_list() {
    text.push_char(if c == '\t' or not c.is_unsafe_to_print() { c } else { '\u{fffd}' })
  }

  text
}
