// Applies the administrator's `--set` and `--remove` options to a line. Nothing here is trusted to
// make a valid line, since the approval module parses and checks the result afresh.
import system
import ./approval
import ./command_line { CommandLine, Parameter }
import ./schema { Schema }

// With no value, it's of every parameter that has the name.
data Removal { name: Text, value: Text? }

pub type Amendments {
  sets: List<Parameter>,  // in the options' order, each with one space before it
  removals: Set<Removal>,
}

// An option can't be used, for this reason.
pub data OptionError { message: Text }

// Every name in this module is such a key, so names can be compared.
fn name_of(schema: Schema, parameter: Parameter) -> Text { schema.current_key(parameter.name()) }

// The arguments are as the command line gave them.
pub fn parse(schema: Schema, set_arguments: [Text], remove_arguments: [Text]) -> Amendments {
  sets = set_arguments.map(argument => parameter_to_set(schema, argument))
  set_names = Set.of(sets.map(parameter => name_of(schema, parameter)))
  var removals = Set<Removal>()
  for argument in remove_arguments {
    parameter = parameter_in("--remove", argument)
    name = name_of(schema, parameter)
    if set_names.has(name) {
      fail OptionError { message: "--remove {argument}: {name} is both set and removed" }
    }

    _ = removals.add(Removal { name, value: parameter.value() })
  }

  Amendments { sets, removals }
}

fn parameter_to_set(schema: Schema, argument: Str) -> Parameter {
  spelling = parameter_in("--set", argument).spelling
  if approval.judge(schema, spelling) is :refused(problems) {
    fail OptionError { message: "--set {argument}: {problems[0].message()}" }
  }

  Parameter { gap: " ", spelling }
}

fn parameter_in(option: Str, argument: Str) -> Parameter {
  // Bytes that aren't UTF-8 arrive as escapes, which would otherwise pass for characters.
  text = system.raw_name_bytes(argument).into_text()
    else fail OptionError { message: "{option} {argument} isn't UTF-8" }
  line = command_line.parse(text) catch e {
    fail OptionError { message: "{option} {argument}: {e.message}" }
  }

  if line.kernel_parameters() is [parameter] and parameter.spelling == text { return parameter }
  fail OptionError { message: "{option} {argument} isn't one kernel parameter" }
}

pub fn Amendments.is_empty(self) -> Bool { @sets.is_empty() and @removals.is_empty() }

fn Amendments.removes(self, name: Str, value: Str?) -> Bool {
  @removals.has(Removal { name, value: none }) or @removals.has(Removal { name, value })
}

pub data Amended {
  text: Text,
  removed: List<Parameter> = [],  // taken out or replaced, in the line's order
  added: List<Parameter> = [],    // in the options' order
}

// A line that can't be parsed is left as it is.
pub fn Amendments.apply(self, schema: Schema, text: Str) -> Amended {
  if @is_empty() { return Amended { text } }
  line = command_line.parse(text) catch _ { return Amended { text } }
  plans = plans_for(schema, @sets, line.kernel_parameters())
  (kept, removed) = @apply_in_place(schema, plans, line.kernel_parameters())
  appended = @sets.filter(set => plans.get(name_of(schema, set)) is some(:append))
  added = @sets.filter(set => plans.get(name_of(schema, set)) is not some(:leave))
  Amended { text: with_kernel_parameters(line, kept, appended).print(), removed, added }
}

// What to do about a name that's set.
type Plan =
  | leave   // The line already has just those spellings, in that order.
  | append  // The line lacks the name.
  | replace(last: Size, replacements: List<Parameter>)

fn plans_for(schema: Schema, sets: [Parameter], original: [Parameter]) -> Map<Text, Plan> {
  asked = sets.group_by(set => name_of(schema, set))
  var found = Map<Text, List<Text>>(), lasts = Map<Text, Size>()
  for at, parameter in original {
    name = name_of(schema, parameter)
    if asked.has(name) {
      found.get_or_insert(name, []).push(parameter.spelling)
      lasts[name] = at
    }
  }

  var plans = Map<Text, Plan>()
  for name, wanted in asked {
    plans[name] = match lasts.get(name) {
      none => :append
      some(_) if found.get(name) == wanted.map(set => set.spelling) => :leave
      some(last) => :replace(last, wanted)
    }
  }

  plans
}

// Returns what then stands in the place of the kernel's parameters, and what was taken out.
fn Amendments.apply_in_place(
  self,
  schema: Schema,
  plans: Map<Text, Plan>,
  original: [Parameter],
) -> (List<Parameter>, List<Parameter>) {
  var kept = List<Parameter>(), removed = List<Parameter>()
  for at, parameter in original {
    name = name_of(schema, parameter)
    if plans.get(name) is some(:replace(last, replacements)) {
      removed.push(parameter)
      if at == last { kept.append(with_first_gap(replacements, parameter.gap)) }
    } else if @removes(name, parameter.value()) {
      removed.push(parameter)
    } else {
      kept.push(parameter)
    }
  }

  (kept, removed)
}

fn with_kernel_parameters(
  line: CommandLine,
  kept: [Parameter],
  appended: [Parameter],
) -> CommandLine {
  var for_init = copy line.parameters[line.kernel_count()..], ending = copy line.ending

  // Those that were removed from the start of the line take the blanks after them.
  if kept.is_empty() {
    for_init = with_first_gap(for_init, " ")
    if for_init.is_empty() and not line.parameters.is_empty() { ending = "" }
  }

  indent = line.parameters.first()?.gap else ""
  CommandLine { parameters: with_first_gap(kept + appended + for_init, indent), ending }
}

fn with_first_gap(take parameters: List<Parameter>, gap: Str) -> List<Parameter> {
  if not parameters.is_empty() { parameters[0].gap = gap }
  parameters
}

pub fn Amended.notes(self) -> List<Text> {
  @removed.map(parameter => "{parameter.spelling} is removed")
    + @added.map(parameter => "{parameter.spelling} is added")
}
