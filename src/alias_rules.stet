// What replacing aliases may do to a line, and what it must never do to the settings on it.
part of aliases

pub spec fn is_alias(schema: Schema, parameter: Parameter) -> Bool {
  schema.find(parameter.name()) is some(:alias(_))
}

// What a parameter sets, under whichever name it's written.
pub spec fn setting_of(schema: Schema, parameter: Parameter) -> [u8] {
  if schema.find(parameter.name()) is some(:alias(name)) {
    key_of(name).bytes
  } else {
    key_of(parameter.name()).bytes
  }
}

// Every parameter that sets the same thing as `own` has its value.
spec fn has_one_value(schema: Schema, parameters: [Parameter], own: Parameter) -> Bool {
  every other in parameters {
    if setting_of(schema, other) == setting_of(schema, own) { other.value() == own.value() }
  }
}

spec fn has_one_name(schema: Schema, parameters: [Parameter], own: Parameter) -> Bool {
  every other in parameters {
    if setting_of(schema, other) == setting_of(schema, own) {
      key_of(other.name()) == key_of(own.name())
    }
  }
}

// The word with another name in it, and every other byte as it was.
spec fn with_name(word: [u8], name: [u8]) -> [u8] {
  start = if word.first() == '"' { 1 } else { 0 }
  word[..start] + name + word[start + name_in(word).size..]
}

// An alias is renamed, unless its setting has both several names and several values.
spec fn new_spelling(schema: Schema, parameters: [Parameter], own: Parameter) -> [u8] {
  if schema.find(own.name()) is some(:alias(name))
      and (has_one_name(schema, parameters, own) or has_one_value(schema, parameters, own)) {
    with_name(own.spelling.bytes, name.bytes)
  } else {
    own.spelling.bytes
  }
}

// This alias only repeats its replacement, which is right beside it.
spec fn is_redundant(schema: Schema, parameters: [Parameter], at: Int) -> Bool {
  own = parameters.get(at) else return false
  is_alias(schema, own) and has_one_value(schema, parameters, own) and any i, twin in parameters {
    not is_alias(schema, twin)
      and setting_of(schema, twin) == setting_of(schema, own)
      and (i == at - 1 or i == at + 1)
  }
}

// `after` has the parameters of `before` that aren't redundant, each once and in order.
pub spec fn has_aliases_replaced(
  schema: Schema,
  before: [Parameter],
  after: [Parameter],
  origins: [Size],
) -> Bool {
  origins.size == after.size
    and (every k, origin in origins {
      origin < before.size
        and after[k].spelling.bytes == new_spelling(schema, before, before[origin])
        and every earlier in 0..k { origins[earlier] < origin }
    })
    and every at in 0..before.size { origins.has(at) == not is_redundant(schema, before, at) }
}

spec data Setting { name: List<u8>, value: List<u8>? }

spec fn settings_in(schema: Schema, parameters: [Parameter]) -> [Setting] {
  parameters.map(parameter => Setting {
    name: setting_of(schema, parameter),
    value: value_in(parameter.spelling.bytes),
  })
}

spec fn last_word(settings: [Setting], names: [List<u8>]) -> Setting? {
  settings.last_where(setting => names.has(setting.name))
}

spec fn only(settings: [Setting], name: [u8]) -> [Setting] {
  settings.filter(setting => setting.name == name)
}

// These say what the administrator relies on, whatever the rule for dropping an alias may be.
pub proof fn no_setting_is_lost(schema: Schema, text: Str, names: [List<u8>], name: [u8]) {
  // The kernel is told the same things in the same order, though one that was said twice running
  // may be said once. So each keeps its neighbors, as `hugepages` needs its `hugepagesz`.
  claim if command_line.parse(text) returns old_line
      and command_line.parse(replace_in(schema, text).text) returns new_line {
    settings_in(schema, new_line.kernel_parameters()).deduped()
      == settings_in(schema, old_line.kernel_parameters()).deduped()
  }

  // Of any names that override each other, as `ro` and `rw` do, the same one wins, with the same
  // value. So no setting appears or vanishes either.
  claim if command_line.parse(text) returns old_line
      and command_line.parse(replace_in(schema, text).text) returns new_line {
    last_word(settings_in(schema, new_line.kernel_parameters()), names)
      == last_word(settings_in(schema, old_line.kernel_parameters()), names)
  }

  // A name keeps all of its values, in order, as `console` has to. It can only lose repeats of its
  // one value.
  claim if command_line.parse(text) returns old_line
      and command_line.parse(replace_in(schema, text).text) returns new_line {
    before = only(settings_in(schema, old_line.kernel_parameters()), name)
    after = only(settings_in(schema, new_line.kernel_parameters()), name)
    after == before or every setting in before + after { before.first() == setting }
  }

  proposal = replace_in(schema, text)
  if command_line.parse(text) returns old_line
      and command_line.parse(proposal.text) returns new_line {
    before = old_line.kernel_parameters()
    after = new_line.kernel_parameters()
    only_repeats_are_dropped(schema, before, after, proposal.origins)
    keeps_order(settings_in(schema, before), settings_in(schema, after), proposal.origins)
    keeps_last_word(
      settings_in(schema, before),
      settings_in(schema, after),
      proposal.origins,
      names,
    )
    keeps_values(settings_in(schema, before), settings_in(schema, after), proposal.origins, name)
  }
}
