// Splits a kernel command line into its parameters, as the kernel does, and prints it again.
//
// Blanks separate parameters, except between double quotes. There are no escapes. Each parameter
// keeps the exact text that it was written with, so printing can't change its quoting.

part proofs/command_line

pub data Parameter {
  gap: Text,       // the blanks before it
  spelling: Text,  // as written, with any quotes
}

pub data CommandLine {
  parameters: List<Parameter>,
  ending: Text,  // the blanks after the last parameter
}

pub table SyntaxError | message: Str {
  unclosed_quote      | "a quote is never closed"
  control_character   | "the line has a control character"
  hidden_blank        | "a character outside quotes has the byte A0, which the kernel takes for a blank"
}

// This is Latin-1's no-break space. It's also a part of UTF-8 characters such as "à".
const hidden_blank: u8 = 0xa0

fn is_blank(byte: u8) -> Bool { byte == ' ' or byte == '\t' }

fn is_control(byte: u8) -> Bool { (byte < ' ' and byte != '\t') or byte == 0x7f }

pub spec fn are_blanks(bytes: [u8]) -> Bool {
  every byte in bytes { byte == ' ' or byte == '\t' }
}

pub spec fn has_open_quote(bytes: [u8]) -> Bool { bytes.count(byte => byte == '"') % 2 == 1 }

// Its quotes are closed, it has no control character but tabs, and any byte A0 is inside quotes.
pub spec fn is_well_formed(bytes: [u8]) -> Bool {
  not has_open_quote(bytes) and every at, byte in bytes {
    (byte >= ' ' or byte == '\t') and byte != 0x7f and (byte != 0xa0 or has_open_quote(bytes[..at]))
  }
}

pub spec fn is_ascii_outside_quotes(bytes: [u8]) -> Bool {
  every at, byte in bytes { byte <= 0x7f or has_open_quote(bytes[..at]) }
}

// Whether this is exactly one parameter, so that any blanks are inside its quotes.
pub spec fn is_one_word(bytes: [u8]) -> Bool {
  bytes.size > 0 and is_well_formed(bytes) and every at, byte in bytes {
    if byte == ' ' or byte == '\t' { has_open_quote(bytes[..at]) }
  }
}

pub spec fn are_separate_words(parameters: [Parameter]) -> Bool {
  every index, parameter in parameters {
    is_one_word(parameter.spelling.bytes)
      and are_blanks(parameter.gap.bytes)
      and (index == 0 or parameter.gap.size > 0)
  }
}

pub spec fn spelled_out(parameters: [Parameter]) -> [u8] {
  last = parameters.last() else return []
  spelled_out(parameters[..parameters.size - 1]) + last.gap.bytes + last.spelling.bytes
}

// Returns where the parameter that begins at `start` ends.
fn end_of_word(text: Str, start: Size) -> Size {
  require start < text.size and not is_blank(text[start])
  claim if succeeds {
    start < result <= text.size and is_one_word(text.bytes[start..result])
  }

  claim if succeeds and result < text.size { is_blank(text[result]) }
  claim if fails { not is_well_formed(text.bytes[start..]) }

  var is_quoted = false
  for at in start..text.size {
    invariant is_quoted == has_open_quote(text.bytes[start..at])

    byte = text[at]
    if is_blank(byte) and not is_quoted { return at }
    if is_control(byte) { fail SyntaxError.control_character }
    if byte == hidden_blank and not is_quoted { fail SyntaxError.hidden_blank }
    if byte == '"' { is_quoted = not is_quoted }
  }

  if is_quoted { fail SyntaxError.unclosed_quote }
  text.size
}

const blanks = ascii_set(" \t")

pub fn parse(text: Str) -> CommandLine {
  claim if succeeds {
    spelled_out(result.parameters) + result.ending.bytes == text.bytes
  }

  claim succeeds == is_well_formed(text.bytes)

  // The text is cut at every blank that's outside quotes, and nowhere else.
  claim if succeeds {
    are_blanks(result.ending.bytes) and are_separate_words(result.parameters)
  }

  var parameters = List<Parameter>(), at: Size = 0
  loop {
    // What has been read so far is spelled out exactly.
    invariant at <= text.size and spelled_out(parameters) == text.bytes[..at]

    invariant is_well_formed(text.bytes[..at])
    invariant parameters.is_empty() or at == text.size or is_blank(text[at])

    start = text.skip(at, blanks)
    proof blanks_are_well_formed(text.bytes[at..start])
    if start == text.size { return CommandLine { parameters, ending: text[at..] } }
    end = end_of_word(text, start)
    proof well_formed_join(text.bytes[..start], text.bytes[start..end])
    parameters.push(Parameter { gap: text[at..start], spelling: text[start..end] })
    at = end
  }
}

pub fn CommandLine.print(self) -> Text {
  claim result.bytes == spelled_out(@parameters) + @ending.bytes

  var text = ""
  for parameter in @parameters {
    text.add(parameter.gap)
    text.add(parameter.spelling)
  }

  text + @ending
}

pub proof fn printing_undoes_parsing(text: Str) {
  claim if parse(text) returns line { line.print() == text }
}

// A line that has been put together from separate words is read back as those words.
pub proof fn parsing_undoes_printing(line: CommandLine, text: Str) {
  require are_separate_words(line.parameters), are_blanks(line.ending.bytes)
  require text.bytes == spelled_out(line.parameters) + line.ending.bytes

  claim is_well_formed(text.bytes)
  claim parse(text) == line

  spelling_is_well_formed(line.parameters)
  if parse(text) returns read_back {
    has_one_reading(
      line.parameters, line.ending.bytes, read_back.parameters, read_back.ending.bytes,
    )
  }
}

// These two say where the kernel's next_arg finds a word's name and its value.
pub spec fn name_in(word: [u8]) -> [u8] {
  start = if word.first() == '"' { 1 } else { 0 }
  if word.find('=') is some(equals) { return word[start..equals] }
  if start == 1 { without_last_quote(word[1..]) } else { word }
}

pub spec fn value_in(word: [u8]) -> [u8]? {
  equals = try word.find('=')
  if word.get(equals + 1) == '"' { return without_last_quote(word[equals + 2..]) }
  if word[0] == '"' { without_last_quote(word[equals + 1..]) } else { word[equals + 1..] }
}

spec fn without_last_quote(bytes: [u8]) -> [u8] {
  if bytes.last() == '"' { bytes[..bytes.size - 1] } else { bytes }
}

// Each way of writing a parameter gives the name and the value that were meant.
pub proof fn quoting_changes_nothing(name: [u8], value: [u8]) {
  require name.size > 0, not name.has('"'), not name.has('='), not value.has('"')

  spec quote = "\"".bytes
  spec equals = "=".bytes
  claim every word in [name, quote + name + quote] {
    name_in(word) == name and value_in(word) is none
  }

  claim every word in [
    name + equals + value,
    name + equals + quote + value + quote,
    quote + name + equals + value + quote,
  ] {
    name_in(word) == name and value_in(word) == value
  }
}

// The name without quotes. As in the kernel, it ends at the first `=`.
pub fn Parameter.name(self) -> Str {
  claim result.bytes == name_in(@spelling.bytes)

  inside = @spelling.strip_prefix("\"") else return @spelling.cut('=').0
  inside.trim_suffix("\"").cut('=').0
}

// The value as the kernel passes it on, or none for a bare parameter. The kernel removes the quotes
// of `name="value"` and of `"name=value"`, and keeps any others.
pub fn Parameter.value(self) -> Str? {
  claim result?.bytes == value_in(@spelling.bytes)

  written = try @spelling.cut('=').1
  if written.starts_with("\"") or @spelling.starts_with("\"") {
    written.trim_prefix("\"").trim_suffix("\"")
  } else {
    written
  }
}

// The kernel stops at a bare parameter whose name is `--`.
pub spec fn stops_the_kernel(word: [u8]) -> Bool {
  name_in(word) == "--".bytes and value_in(word) is none and not has_open_quote(word)
}

// What follows `--` is passed to init, and the kernel doesn't read it.
pub fn Parameter.is_separator(self) -> Bool {
  claim result == stops_the_kernel(@spelling.bytes)

  @spelling == "--" or @spelling == "\"--\""
}

// The number of parameters before any `--`.
pub fn CommandLine.kernel_count(self) -> Size {
  claim result == @parameters.size
    or (result < @parameters.size and stops_the_kernel(@parameters[result].spelling.bytes))
  claim every i in 0..result { not stops_the_kernel(@parameters[i].spelling.bytes) }

  @parameters.find_where(parameter => parameter.is_separator()) else @parameters.size
}

pub fn CommandLine.kernel_parameters(self) -> [Parameter] {
  claim result.is_prefix_of(@parameters) and result.size == @kernel_count()

  @parameters[..@kernel_count()]
}
