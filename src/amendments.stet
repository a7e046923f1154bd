// Applies the administrator's `--remove` options to a line. Nothing here is trusted to make a valid
// line, since the approval module parses and checks the result afresh.
import system
import ./command_line { CommandLine, Parameter }
import ./schema { Schema }

// With no value, it's of every parameter that has the name.
data Removal { name: Text, value: Text? }

pub type Amendments { removals: Set<Removal> }

// An option can't be used, for this reason.
pub data OptionError { message: Text }

// The arguments are as the command line gave them.
pub fn parse(schema: Schema, remove_arguments: [Text]) -> Amendments {
  var removals = Set<Removal>()
  for argument in remove_arguments {
    parameter = parameter_in("--remove", argument)
    name = schema.current_key(parameter.name())
    _ = removals.add(Removal { name, value: parameter.value() })
  }

  Amendments { removals }
}

fn parameter_in(option: Str, argument: Str) -> Parameter {
  // Bytes that aren't UTF-8 arrive as escapes, which would otherwise pass for characters.
  text = system.raw_name_bytes(argument).into_text()
    else fail OptionError { message: "{option} {argument} isn't UTF-8" }
  line = command_line.parse(text) catch e {
    fail OptionError { message: "{option} {argument}: {e.message}" }
  }

  if line.kernel_parameters() is [parameter] and parameter.spelling == text { return parameter }
  fail OptionError { message: "{option} {argument} isn't one kernel parameter" }
}

pub fn Amendments.is_empty(self) -> Bool { @removals.is_empty() }

fn Amendments.removes(self, name: Str, value: Str?) -> Bool {
  @removals.has(Removal { name, value: none }) or @removals.has(Removal { name, value })
}

pub data Amended {
  text: Text,
  removed: List<Parameter> = [],  // in the line's order
}

// A line that can't be parsed is left as it is.
pub fn Amendments.apply(self, schema: Schema, text: Str) -> Amended {
  if @is_empty() { return Amended { text } }
  line = command_line.parse(text) catch _ { return Amended { text } }

  var kept = List<Parameter>(), removed = List<Parameter>()
  for parameter in line.kernel_parameters() {
    if @removes(schema.current_key(parameter.name()), parameter.value()) {
      removed.push(parameter)
    } else {
      kept.push(parameter)
    }
  }

  Amended { text: with_kernel_parameters(line, kept).print(), removed }
}

// Each parameter brings the blanks before it. Those that were removed from the start of the line
// take the blanks after them instead.
fn with_kernel_parameters(line: CommandLine, kept: [Parameter]) -> CommandLine {
  first = line.parameters.first() else return line
  var parameters = kept + line.parameters[line.kernel_count()..]
  if parameters.is_empty() { return CommandLine { parameters, ending: first.gap } }
  parameters[0].gap = first.gap
  CommandLine { ..line, parameters }
}

pub fn Amended.notes(self) -> List<Text> {
  @removed.map(parameter => "{parameter.spelling} is removed")
}
