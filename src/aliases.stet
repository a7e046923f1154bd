// Proposes a line in which old names have given way to their replacements. Nothing here is trusted
// to make a valid line, since the approval module parses and checks the result afresh.
import ./command_line { CommandLine, Parameter }
import ./schema { Schema, key_of }

pub type Action =
  | rename
  | drop      // The replacement is already on the line, with the same value.
  | conflict  // The line gives the setting another value under another name, so this one stays.

pub data Change { parameter: Parameter, replacement: Text, action: Action }

pub data Rewrite { text: Text, changes: List<Change> }

// One mention of a setting. The names are keys, so they can be compared.
data Mention { written: Text, current: Text, value: Text? }

fn mention_of(schema: Schema, parameter: Parameter) -> Mention {
  written = key_of(parameter.name())
  current = if schema.find(written) is some(:alias(name)) { key_of(name) } else { written }
  Mention { written, current, value: parameter.value() }
}

// The kernel usually takes the last of a setting's values, and sometimes all of them, as with
// `console`. So an alias is dropped only if there's a single value, when neither can change.
fn action_for(mentions: [Mention], at: Size) -> Action {
  require at < mentions.size

  // No alias leads to another alias.
  proved require every other in mentions {
    if other.written == mentions[at].current { other.current == other.written }
  }

  spec own = mentions[at]
  claim if result is :drop {
    (any i, other in mentions {
      other.written == own.current
        and other.value == own.value
        and every between in i..at { mentions[between].current == own.current }
    })
      and every other in mentions {
        if other.current == own.current { other.value == own.value }
      }
  }

  alias = mentions[at]
  related = mentions.filter(other => other.current == alias.current)
  if related.all(other => other.written == alias.written) { return :rename }
  if related.any(other => other.value != alias.value) { return :conflict }
  twin = mentions.find_last_where(other => other.written == alias.current) else return :rename

  // A parameter can also override one with another name. So in `ro rw read_only`, the alias is what
  // makes the root read-only, and it has to keep its place.
  may_override = twin < at and mentions[twin..at].any(other => other.current != alias.current)
  if may_override { :rename } else { :drop }
}

fn renamed(parameter: Parameter, name: Str) -> Parameter {
  quote = if parameter.spelling.starts_with("\"") { "\"" } else { "" }
  rest = parameter.spelling[quote.size + parameter.name().size..]
  Parameter { ..parameter, spelling: "{quote}{name}{rest}" }
}

// A line that can't be parsed is left as it is.
pub fn rewrite(schema: Schema, text: Str) -> Rewrite {
  line = command_line.parse(text) catch _ { return Rewrite { text, changes: [] } }
  mentions = line.kernel_parameters().map(parameter => mention_of(schema, parameter))
  var parameters = List<Parameter>(), changes = List<Change>()
  for index, parameter in line.kernel_parameters() {
    some(:alias(replacement)) = schema.find(parameter.name()) else {
      parameters.push(parameter)
      continue
    }

    action = action_for(mentions, index)
    changes.push(Change { parameter, replacement, action })
    match action {
      :rename => parameters.push(renamed(parameter, replacement))
      :drop => {}
      :conflict => parameters.push(parameter)
    }
  }

  parameters.extend(line.parameters[line.kernel_count()..])

  // If the first parameter was dropped, the new first one takes its place.
  if not parameters.is_empty() { parameters[0].gap = line.parameters[0].gap }
  Rewrite { text: CommandLine { parameters, ending: line.ending }.print(), changes }
}

pub fn Change.message(self) -> Text {
  match @action {
    :rename => "{@parameter.name()} is renamed to {@replacement}"
    :drop => "{@parameter.spelling} is dropped, since {@replacement} already says the same"
    :conflict => "{@parameter.spelling} is left for you to settle, since the line gives {@replacement} another value"
  }
}
