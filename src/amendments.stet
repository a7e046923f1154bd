// Applies the administrator's `--set` and `--remove` options to a line. Nothing here is trusted to
// make a valid line, since the approval module parses and checks the result afresh.
import system
import ./aliases
import ./approval
import ./command_line {
  CommandLine, Parameter, are_separate_words, is_one_word, stops_the_kernel, value_in,
}
import ./schema { Schema }

part amendment_rules, proofs/amendments

// `setting` is a `setting_key`. With no value, every parameter that has that key is removed.
data Removal { setting: Text, value: Text? }

pub type Amendments {
  sets: List<Parameter>,  // in the options' order, each with one space before it
  removals: Set<Removal>,
}
  claim are_new_parameters(@sets)

// An option can't be used, for this reason.
pub data OptionError { message: Text }

// Identifies what a parameter sets, whether it's written with a dash, an underscore or an old name.
// This module only compares names, or looks them up, by this key.
fn setting_key(schema: Schema, parameter: Parameter) -> Text {
  claim result.bytes == setting_in(schema, parameter.spelling)

  schema.current_key(parameter.name())
}

// The arguments are as the command line gave them.
pub fn parse(schema: Schema, set_arguments: [Text], remove_arguments: [Text]) -> Amendments {
  // Each `--set` is kept as it was typed, in order, and none is an old name.
  claim if succeeds {
    result.sets.size == set_arguments.size and every at, set in result.sets {
      set.spelling.bytes == system.raw_name_bytes(set_arguments[at])
        and not aliases.is_alias(schema, set)
    }
  }

  sets = set_arguments.map(argument => parameter_to_set(schema, argument))
  set_keys = Set.of(sets.map(parameter => setting_key(schema, parameter)))
  var removals = Set<Removal>()
  for argument in remove_arguments {
    parameter = parameter_in("--remove", argument)
    setting = setting_key(schema, parameter)
    if set_keys.has(setting) {
      fail OptionError { message: "--remove {argument}: {setting} is both set and removed" }
    }

    _ = removals.add(Removal { setting, value: parameter.value() })
  }

  Amendments { sets, removals }
}

fn parameter_to_set(schema: Schema, argument: Str) -> Parameter {
  claim if succeeds {
    result.spelling.bytes == system.raw_name_bytes(argument)
      and are_new_parameters([result])
      and not aliases.is_alias(schema, result)
  }

  spelling = parameter_in("--set", argument).spelling
  if approval.judge(schema, spelling) is :refused(problems) {
    fail OptionError { message: "--set {argument}: {problems[0].message()}" }
  }

  spec alone = CommandLine { parameters: [Parameter { gap: "", spelling }], ending: "" }
  proof command_line.parsing_undoes_printing(alone, spelling)
  Parameter { gap: " ", spelling }
}

fn parameter_in(option: Str, argument: Str) -> Parameter {
  claim if succeeds {
    result.spelling.bytes == system.raw_name_bytes(argument) and is_kernel_word(result.spelling)
  }

  // Bytes that aren't UTF-8 arrive as escapes, which would otherwise pass for characters.
  text = system.raw_name_bytes(argument).into_text()
    else fail OptionError { message: "{option} {argument} isn't UTF-8" }
  line = command_line.parse(text) catch e {
    fail OptionError { message: "{option} {argument}: {e.message}" }
  }

  if line.kernel_parameters() is [parameter] and parameter.spelling == text { return parameter }
  fail OptionError { message: "{option} {argument} isn't one kernel parameter" }
}

pub fn Amendments.is_empty(self) -> Bool { @sets.is_empty() and @removals.is_empty() }

fn Amendments.removes(self, setting: Str, value: Str?) -> Bool {
  @removals.has(Removal { setting, value: none }) or @removals.has(Removal { setting, value })
}

pub data Amended {
  text: Text,
  removed: List<Parameter> = [],  // taken out or replaced, in the line's order
  added: List<Parameter> = [],    // in the options' order
}

// A line that can't be parsed is left as it is.
pub fn Amendments.apply(self, schema: Schema, text: Str) -> Amended {
  claim if command_line.parse(text) fails { result.text == text }
  claim if command_line.parse(text) succeeds { command_line.is_well_formed(result.text.bytes) }

  // Each name gets just what was asked for, and the other parameters and init's are as they were.
  claim if command_line.parse(text) returns before
      and command_line.parse(result.text) returns after {
    new_words = words_in(after.kernel_parameters())
    @has_sets(schema, new_words)
      and @keeps_others(schema, words_in(before.kernel_parameters()), new_words)
      and words_in(after.parameters[after.kernel_count()..])
        == words_in(before.parameters[before.kernel_count()..])
  }

  // A line that's already as they ask keeps every byte.
  claim if command_line.parse(text) returns line {
    if @is_met_by(schema, words_in(line.kernel_parameters())) { result.text == text }
  }

  if @is_empty() { return Amended { text } }
  line = command_line.parse(text) catch _ { return Amended { text } }
  plans = plans_for(schema, @sets, line.kernel_parameters())
  Applied { kept, removed } = @apply_to_existing(schema, plans, line.kernel_parameters())
  var appended = List<Parameter>(), added = List<Parameter>()
  for at, set in @sets {
    invariant appended == @sets[..at].filter(done => is_appended(schema, plans, done))

    setting = setting_key(schema, set)
    prove (plans.get(setting) is some(:append)) == is_appended(schema, plans, set)
    if plans.get(setting) is some(:append) { appended.push(set) }
    if plans.get(setting) is not some(:leave) { added.push(set) }
  }

  proof appending_finishes(self, schema, line.kernel_parameters(), plans, words_in(kept), appended)
  new_line = with_kernel_parameters(line, kept, appended)
  new_text = new_line.print()
  proof command_line.parsing_undoes_printing(new_line, new_text)
  Amended { text: new_text, removed, added }
}

// What to do about a name that's set.
type Plan =
  | leave   // The line already has just those spellings, in that order.
  | append  // The line lacks the name.
  | replace(last: Size, replacements: List<Parameter>)

fn plans_for(schema: Schema, sets: [Parameter], original: [Parameter]) -> Map<Text, Plan> {
  proved require are_new_parameters(sets)

  claim are_plans_for(schema, sets, original, result)

  asked = grouped_by_name(schema, sets)
  var found = Map<Text, List<Text>>(), lasts = Map<Text, Size>()
  for at, parameter in original {
    invariant every key, _ in asked {
      (found.get(key) else []) == named(schema, words_in(original[..at]), key.bytes)
        and lasts.has(key) == found.has(key)
    }

    invariant every key, last in lasts {
      last < at and setting_in(schema, original[last].spelling) == key.bytes
    }

    setting = setting_key(schema, parameter)
    if asked.has(setting) {
      found.get_or_insert(setting, []).push(parameter.spelling)
      lasts[setting] = at
    }
  }

  var plans = Map<Text, Plan>()
  for setting, wanted in asked {
    invariant every key: Text { plans.has(key) == (asked.has(key) and not _rest.has(key)) }
    invariant every key, plan in plans { is_plan_for(schema, sets, original, key.bytes, plan) }

    plans[setting] = match lasts.get(setting) {
      none => :append
      some(_) if found.get(setting) == wanted.map(set => set.spelling) => :leave
      some(last) => :replace(last, wanted)
    }
  }

  plans
}

fn grouped_by_name(schema: Schema, sets: [Parameter]) -> Map<Text, List<Parameter>> {
  proved require are_new_parameters(sets)

  claim are_groups_of(schema, sets, result)

  var groups = Map<Text, List<Parameter>>()
  for at, set in sets {
    invariant are_groups_of(schema, sets[..at], groups)

    prove words_in(sets[..at + 1]) == words_in(sets[..at]) + [set.spelling]
    groups.get_or_insert(setting_key(schema, set), []).push(set)
  }

  groups
}

data Applied {
  kept: List<Parameter>,     // what now stands in the place of the kernel's parameters
  removed: List<Parameter>,  // what was taken out or replaced
}

// Removes and replaces the parameters that the line has, but doesn't append those that it lacks.
fn Amendments.apply_to_existing(
  self,
  schema: Schema,
  plans: Map<Text, Plan>,
  original: [Parameter],
) -> Applied {
  proved require are_kernel_parameters(original), are_plans_for(schema, @sets, original, plans)

  claim are_kernel_parameters(result.kept) and (original.size > 0 or result.kept.is_empty())
  claim @keeps_others(schema, words_in(original), words_in(result.kept))
  claim every name, plan in plans {
    named(schema, words_in(result.kept), name.bytes)
      == if plan is :append { [] } else { named(schema, words_in(@sets), name.bytes) }
  }

  claim if @is_met_by(schema, words_in(original)) { result.kept == original }

  var kept = List<Parameter>(), removed = List<Parameter>()
  for at, parameter in original {
    invariant are_kernel_parameters(kept) and (at > 0 or kept.is_empty())
    invariant @keeps_others(schema, words_in(original[..at]), words_in(kept))
    invariant every key, plan in plans {
      named(schema, words_in(kept), key.bytes) == match plan {
        :replace(last, replacements) => if last < at { words_in(replacements) } else { [] }
        else => named(schema, words_in(original[..at]), key.bytes)
      }
    }

    invariant if @is_met_by(schema, words_in(original)) { kept == original[..at] }

    spec earlier = kept
    setting = setting_key(schema, parameter)
    if plans.get(setting) is some(:replace(last, replacements)) {
      removed.push(parameter)
      if at == last {
        placed = with_first_gap(replacements, parameter.gap)
        proof stays_separate(kept, placed)
        kept.append(placed)
      }
    } else if not plans.has(setting) and @removes(setting, parameter.value()) {
      removed.push(parameter)
    } else {
      kept.push(parameter)
    }

    spec new = words_in(kept[earlier.size..])
    prove words_in(kept) == words_in(earlier) + new
    prove words_in(original[..at + 1]) == words_in(original[..at]) + [parameter.spelling]
    prove new == match plans.get(setting) {
      some(:replace(last, replacements)) => if at == last { words_in(replacements) } else { [] }
      some(_) => [parameter.spelling]
      none => if @is_removed(schema, parameter.spelling) { [] } else { [parameter.spelling] }
    }

    proof one_more(
      self,
      schema,
      words_in(original[..at]),
      words_in(earlier),
      parameter.spelling,
      new,
    )
  }

  Applied { kept, removed }
}

fn with_kernel_parameters(
  line: CommandLine,
  kept: [Parameter],
  appended: [Parameter],
) -> CommandLine {
  proved require are_separate_words(line.parameters), command_line.are_blanks(line.ending.bytes)
  proved require are_kernel_parameters(kept), are_new_parameters(appended)
  proved require line.kernel_count() > 0 or kept.is_empty()

  claim are_separate_words(result.parameters) and command_line.are_blanks(result.ending.bytes)
  claim words_in(result.kernel_parameters()) == words_in(kept) + words_in(appended)
  claim words_in(result.parameters[result.kernel_count()..])
    == words_in(line.parameters[line.kernel_count()..])
  claim if kept == line.kernel_parameters() and appended.is_empty() { result == line }

  var for_init = copy line.parameters[line.kernel_count()..], ending = copy line.ending

  // Those that were removed from the start of the line take the blanks after them.
  if kept.is_empty() {
    for_init = with_first_gap(for_init, " ")
    if for_init.is_empty() and not line.parameters.is_empty() { ending = "" }
  }

  indent = line.parameters.first()?.gap else ""
  CommandLine { parameters: with_first_gap(kept + appended + for_init, indent), ending }
}

fn with_first_gap(take parameters: List<Parameter>, gap: Str) -> List<Parameter> {
  claim words_in(result) == words_in(old parameters)
  claim result.size == (old parameters).size and every at, parameter in result {
    parameter.spelling == (old parameters)[at].spelling
      and parameter.gap == if at == 0 { gap } else { (old parameters)[at].gap }
  }

  if not parameters.is_empty() { parameters[0].gap = gap }
  parameters
}

pub fn Amended.notes(self) -> List<Text> {
  @removed.map(parameter => "{parameter.spelling} is removed")
    + @added.map(parameter => "{parameter.spelling} is added")
}
