// Proposes a line in which old names have given way to their replacements. Nothing here is trusted
// to make a valid line, since the approval module parses and checks the result afresh.
import ./command_line {
  CommandLine, Parameter, are_separate_words, is_one_word, name_in, stops_the_kernel, value_in,
}
import ./schema { Schema, is_name, key_of }

part alias_rules, proofs/aliases

pub type Action =
  | rename
  | drop      // The replacement is right beside it, with the same value.
  | conflict  // The line gives the setting another value under another name, so this one stays.

pub data Change { parameter: Parameter, replacement: Text, action: Action }

pub data Proposal {
  text: Text,
  changes: List<Change>,

  // For each of the kernel's parameters in `text`, its position in the old line.
  origins: ProofOnly<List<Size>> = proof_only([]),
}

// One mention of a setting. The names are keys, so they can be compared.
data Mention { written: Text, current: Text, value: Text? }

fn mention_of(schema: Schema, parameter: Parameter) -> Mention {
  claim is_mention_of(schema, parameter, result)

  written = key_of(parameter.name())
  Mention { written, current: schema.current_key(parameter.name()), value: parameter.value() }
}

// The settings that a line gives under more than one name, and those with more than one value.
data Variety { of_names: Set<Text>, of_values: Set<Text> }

fn variety_in(mentions: [Mention]) -> Variety {
  claim is_variety_of(mentions, result)

  var firsts = Map<Text, Size>(), of_names = Set<Text>(), of_values = Set<Text>()
  for at, mention in mentions {
    invariant every setting, first in firsts { first < at and mentions[first].current == setting }
    invariant every i in 0..at {
      firsts.get(mentions[i].current) is some(first)
        and (mentions[i].written == mentions[first].written or of_names.has(mentions[i].current))
        and (mentions[i].value == mentions[first].value or of_values.has(mentions[i].current))
    }

    invariant every setting in of_names {
      firsts.get(setting) is some(first) and any other in mentions {
        other.current == setting and other.written != mentions[first].written
      }
    }

    invariant every setting in of_values {
      firsts.get(setting) is some(first) and any other in mentions {
        other.current == setting and other.value != mentions[first].value
      }
    }

    first = mentions[firsts.get_or_insert(mention.current, at)]
    if mention.written != first.written { _ = of_names.add(mention.current) }
    if mention.value != first.value { _ = of_values.add(mention.current) }
  }

  Variety { of_names, of_values }
}

// The kernel usually takes the last of a setting's values, and sometimes all of them, as with
// `console`. So an alias is dropped only if there's a single value, when neither can change.
fn action_for(mentions: [Mention], variety: Variety, at: Size) -> Action {
  require at < mentions.size
  proved require is_variety_of(mentions, variety)

  // No alias leads to another alias.
  proved require every other in mentions {
    if other.written == mentions[at].current { other.current == other.written }
  }

  spec own = mentions[at]
  spec is_one_name = every other in mentions {
    if other.current == own.current { other.written == own.written }
  }

  spec is_one_value = every other in mentions {
    if other.current == own.current { other.value == own.value }
  }

  claim (result is :conflict) == not (is_one_name or is_one_value)
  claim (result is :drop)
    == (not is_one_name and is_one_value and any i, other in mentions {
      other.written == own.current and (i == at - 1 or i == at + 1)
    })

  alias = mentions[at]
  if not variety.of_names.has(alias.current) { return :rename }
  if variety.of_values.has(alias.current) { return :conflict }

  // Any parameter between the two may override one of them, as in `ro rw read_only`, or change
  // what it means, as `hugepagesz` does for `hugepages`. Then both have to keep their places.
  is_beside_twin =
    is_written(mentions, at - 1, alias.current) or is_written(mentions, at + 1, alias.current)
  if is_beside_twin { :drop } else { :rename }
}

fn is_written(mentions: [Mention], at: Int, name: Str) -> Bool {
  mentions.get(at) is some(mention) and mention.written == name
}

fn renamed(parameter: Parameter, name: Str) -> Parameter {
  claim result.gap == parameter.gap
    and result.spelling.bytes == with_name(parameter.spelling.bytes, name.bytes)

  quote = if parameter.spelling.starts_with("\"") { "\"" } else { "" }
  rest = parameter.spelling[quote.size + parameter.name().size..]
  Parameter { ..parameter, spelling: "{quote}{name}{rest}" }
}

pub fn replace_in(schema: Schema, text: Str) -> Proposal {
  // A line that can't be parsed, or that has no alias, is left exactly as it is.
  claim if command_line.parse(text) fails { result.text == text }
  claim if command_line.parse(text) returns line {
    if every parameter in line.kernel_parameters() { not is_alias(schema, parameter) } {
      result.text == text
    }
  }

  // A line that can be parsed still can be.
  claim if command_line.parse(text) succeeds { command_line.is_well_formed(result.text.bytes) }

  // Nothing changes but the aliases among the kernel's parameters.
  claim if command_line.parse(text) returns before
      and command_line.parse(result.text) returns after {
    has_aliases_replaced(
      schema,
      before.kernel_parameters(),
      after.kernel_parameters(),
      result.origins,
    ) and after.parameters[after.kernel_count()..] == before.parameters[before.kernel_count()..]
  }

  line = command_line.parse(text) catch _ { return Proposal { text, changes: [] } }
  Replaced { parameters, changes, origins } = replace_among(schema, line.kernel_parameters())
  proof stays_separate(schema, line.kernel_parameters(), parameters, origins)
  new_line = CommandLine { ..line, parameters: parameters + line.parameters[line.kernel_count()..] }
  new_text = new_line.print()
  proof command_line.parsing_undoes_printing(new_line, new_text)
  Proposal { text: new_text, changes, origins }
}

data Replaced { parameters: List<Parameter>, changes: List<Change>, origins: ProofOnly<List<Size>> }

fn replace_among(schema: Schema, original: [Parameter]) -> Replaced {
  claim has_aliases_replaced(schema, original, result.parameters, result.origins)
  claim keeps_gaps(original, result.parameters, result.origins)
  claim if every parameter in original { not is_alias(schema, parameter) } {
    result.parameters == original
  }

  mentions = original.map(parameter => mention_of(schema, parameter))
  variety = variety_in(mentions)
  var parameters = List<Parameter>(), changes = List<Change>()
  spec var origins = List<Size>()
  for index, parameter in original {
    invariant origins.size == parameters.size
    invariant every k, origin in origins {
      origin < index
        and parameters[k].gap == original[origin].gap
        and parameters[k].spelling.bytes == new_spelling(schema, original, original[origin])
        and every earlier in 0..k { origins[earlier] < origin }
    }

    // So far, just the redundant aliases have been left out.
    invariant every at in 0..index { origins.has(at) == not is_redundant(schema, original, at) }

    some(:alias(replacement)) = schema.find(parameter.name()) else {
      parameters.push(parameter)
      spec origins = origins + [index]
      continue
    }

    proof mentions_agree(schema, original, mentions, index)
    action = action_for(mentions, variety, index)
    prove (action is :drop) == is_redundant(schema, original, index)
    changes.push(Change { parameter, replacement, action })
    match action {
      :rename => parameters.push(renamed(parameter, replacement))
      :drop => continue
      :conflict => parameters.push(parameter)
    }

    spec origins = origins + [index]
  }

  // If the first parameter was dropped, the new first one takes its place.
  if not parameters.is_empty() { parameters[0].gap = original[0].gap }
  Replaced { parameters, changes, origins: proof_only(origins) }
}

pub fn Change.message(self) -> Text {
  match @action {
    :rename => "{@parameter.name()} is renamed to {@replacement}"
    :drop => "{@parameter.spelling} is dropped, since {@replacement} already says the same"
    :conflict => "{@parameter.spelling} is left for you to settle, since the line gives {@replacement} another value"
  }
}
