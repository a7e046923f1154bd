// Checks a command line against the schema. Only this module can make an `Approved` line, and only
// such a line can be written to an entry.
import ./command_line { CommandLine, Parameter, is_ascii_outside_quotes }
import ./schema { Schema }
import ./values { Rule }

pub type Problem =
  | syntax(command_line.SyntaxError)
  | unknown(name: Text)
  | old_name(name: Text, replacement: Text)
  | bad_value(Parameter, Rule)
  | init_arguments
  | lost_bytes
  | not_ascii(Char)
  | too_long(bytes: Size, limit: Int)

pub type Approved { pub readonly text: Text }
  // It can't end the entry's line early, and so add a line of its own.
  claim every byte in @text.bytes { byte >= ' ' or byte == '\t' }
  // Nothing in it stands in for bytes that were lost on the way, as in an edit that wasn't UTF-8.
  claim not @text.contains("\u{fffd}")
  // Nothing outside its quotes can pass for a blank or a quote without being one, or be invisible.
  claim is_ascii_outside_quotes(@text.bytes)

pub type Verdict = approved(Approved) | refused(List<Problem>)

// Each of the kernel's parameters has its current name and a value that its rule allows.
spec fn conforms(schema: Schema, line: CommandLine) -> Bool {
  (schema.allows_init_arguments
      or every parameter in line.parameters { not parameter.is_separator() })
    and every parameter in line.kernel_parameters() {
      schema.find(parameter.name()) is some(:current(rule)) and rule.allows(parameter.value())
    }
}

pub spec fn is_allowed(schema: Schema, text: Str) -> Bool {
  command_line.parse(text) returns line
    and conforms(schema, line)
    and not text.contains("\u{fffd}")
    and is_ascii_outside_quotes(text.bytes)
    and text.size <= schema.max_bytes
}

pub fn judge(schema: Schema, text: Str) -> Verdict {
  claim (result is :approved(_)) == is_allowed(schema, text)
  claim if result is :refused(problems) { not problems.is_empty() }
  claim if result is :approved(approved) { approved.text == text }

  line = command_line.parse(text) catch e { return :refused([:syntax(e)]) }
  var problems = line.kernel_parameters().filter_map(parameter => problem_with(schema, parameter))
  if line.kernel_count() < line.parameters.size and not schema.allows_init_arguments {
    problems.push(:init_arguments)
  }

  if text.contains("\u{fffd}") { problems.push(:lost_bytes) }
  if first_unquoted_non_ascii(text) is some(c) { problems.push(:not_ascii(c)) }
  if text.size > schema.max_bytes { problems.push(:too_long(text.size, schema.max_bytes)) }
  if problems.is_empty() { :approved(Approved { text }) } else { :refused(problems) }
}

fn problem_with(schema: Schema, parameter: Parameter) -> Problem? {
  name = parameter.name()
  declaration = schema.find(name) else return :unknown(name)
  match declaration {
    :alias(replacement) => :old_name(name, replacement)
    :current(rule) if rule.allows(parameter.value()) => none
    :current(rule) => :bad_value(parameter, rule)
  }
}

// This passes over U+FFFD, which is a problem of its own.
fn first_unquoted_non_ascii(text: Str) -> Char? {
  claim if not text.contains("\u{fffd}") { (result is none) == is_ascii_outside_quotes(text.bytes) }

  var is_quoted = false
  for at, byte in text.bytes {
    invariant is_quoted == command_line.has_open_quote(text.bytes[..at])
    invariant text.contains("\u{fffd}") or is_ascii_outside_quotes(text.bytes[..at])

    if byte == '"' { is_quoted = not is_quoted }
    if is_quoted or byte <= 0x7f { continue }

    // The later bytes of a U+FFFD don't decode, so they're passed over too.
    prove is_utf8(text.bytes)
    if text.bytes.decode_char(at) is some((c, _)) and c != '\u{fffd}' { return c }
  }

  none
}

pub fn Problem.message(self) -> Text {
  match self {
    :syntax(error) => error.message
    :unknown(name) => "\"{name}\" isn't in the schema"
    :old_name(name, replacement) => "{name} is an old name for {replacement}"
    :bad_value(parameter, rule) =>
      "{parameter.spelling} isn't allowed: {parameter.name()} takes {rule.description()}"
    :init_arguments => "the schema doesn't allow arguments for init, after --"
    :lost_bytes => "the line has U+FFFD, which replaces text that wasn't saved as UTF-8"
    :not_ascii(c) =>
      "U+{Int(c).hex(4).upper_ascii()} is outside quotes, where only ASCII is allowed"
    :too_long(bytes, limit) => "the line has {bytes} bytes, and the limit is {limit}"
  }
}

pub fn Verdict.problems(self) -> List<Problem> {
  match self {
    :approved(_) => []
    :refused(problems) => problems
  }
}
