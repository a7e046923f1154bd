// The steps behind the claims on `replace_in`.
part of aliases

spec fn is_mention_of(schema: Schema, parameter: Parameter, mention: Mention) -> Bool {
  mention.written == key_of(parameter.name())
    and mention.current.bytes == setting_of(schema, parameter)
    and mention.value == parameter.value()
}

spec fn is_variety_of(mentions: [Mention], variety: Variety) -> Bool {
  every own in mentions {
    variety.of_names.has(own.current) == (any other in mentions {
      other.current == own.current and other.written != own.written
    })
      and variety.of_values.has(own.current)
        == (any other in mentions { other.current == own.current and other.value != own.value })
  }
}

spec fn keeps_gaps(before: [Parameter], after: [Parameter], origins: [Size]) -> Bool {
  origins.size == after.size and every k, origin in origins {
    origin < before.size and after[k].gap == before[if k == 0 { 0 } else { origin }].gap
  }
}

proof fn mentions_agree(schema: Schema, parameters: [Parameter], mentions: [Mention], at: Size) {
  require mentions.size == parameters.size, at < parameters.size, is_alias(schema, parameters[at])
  require every i, mention in mentions { is_mention_of(schema, parameters[i], mention) }

  claim every i, other in mentions {
    (other.written == mentions[at].current)
      == (other.current == mentions[at].current and not is_alias(schema, parameters[i]))
  }
}

proof fn renaming_keeps_the_rest(word: [u8], name: [u8]) {
  require is_one_word(word), not name_in(word).has('"'), is_name(name)

  claim is_one_word(with_name(word, name))
  claim name_in(with_name(word, name)) == name
  claim value_in(with_name(word, name)) == value_in(word)

  // Neither name has a quote, so each byte after the name is inside quotes just if it was before.
  start = if word.first() == '"' { 1 } else { 0 }
  old_head = word[..start] + name_in(word)
  new_head = word[..start] + name
  rest = word[old_head.size..]
  prove command_line.has_open_quote(old_head) == command_line.has_open_quote(new_head)
  prove every at in 0..=rest.size {
    command_line.has_open_quote((new_head + rest)[..new_head.size + at])
      == command_line.has_open_quote(word[..old_head.size + at])
  }
}

pub proof fn means_the_same(
  schema: Schema,
  parameters: [Parameter],
  own: Parameter,
  new: Parameter,
) {
  require is_one_word(own.spelling.bytes), not stops_the_kernel(own.spelling.bytes)
  require new.spelling.bytes == new_spelling(schema, parameters, own)

  claim is_one_word(new.spelling.bytes) and not stops_the_kernel(new.spelling.bytes)
  claim setting_of(schema, new) == setting_of(schema, own) and new.value() == own.value()

  if schema.find(own.name()) is some(:alias(name)) {
    renaming_keeps_the_rest(own.spelling.bytes, name.bytes)
  }
}

proof fn stays_separate(schema: Schema, before: [Parameter], after: [Parameter], origins: [Size]) {
  require has_aliases_replaced(schema, before, after, origins), keeps_gaps(before, after, origins)
  require are_separate_words(before),
    every old_one in before { not stops_the_kernel(old_one.spelling.bytes) }

  claim are_separate_words(after)
  claim every new in after { not stops_the_kernel(new.spelling.bytes) }

  prove every k, new in after {
    is_one_word(new.spelling.bytes) and not stops_the_kernel(new.spelling.bytes)
  } by {
    means_the_same(schema, before, before[origins[k]], new)
  }
}

// `after` has the items of `before` that are at `origins`, in order.
spec fn is_selection(before: [Setting], after: [Setting], origins: [Size]) -> Bool {
  origins.size == after.size and every k, origin in origins {
    origin < before.size
      and after[k] == before[origin]
      and every earlier in 0..k { origins[earlier] < origin }
  }
}

spec fn is_repeat(settings: [Setting], origins: [Size], at: Int) -> Bool {
  own = settings.get(at) else return false
  (every other in settings {
    if other.name == own.name { other == own }
  }) and has_kept_twin(settings, origins, at)
}

spec fn has_kept_twin(settings: [Setting], origins: [Size], at: Int) -> Bool {
  any origin in origins {
    (origin == at - 1 or origin == at + 1) and settings.get(origin) == settings.get(at)
  }
}

spec fn drops_only_repeats(before: [Setting], after: [Setting], origins: [Size]) -> Bool {
  is_selection(before, after, origins)
    and every at in 0..before.size { origins.has(at) or is_repeat(before, origins, at) }
}

proof fn only_repeats_are_dropped(
  schema: Schema,
  before: [Parameter],
  after: [Parameter],
  origins: [Size],
) {
  require has_aliases_replaced(schema, before, after, origins)
  require every parameter in before {
    is_one_word(parameter.spelling.bytes) and not stops_the_kernel(parameter.spelling.bytes)
  }

  claim drops_only_repeats(settings_in(schema, before), settings_in(schema, after), origins)

  settings = settings_in(schema, before)
  prove every k, new in after { settings_in(schema, after)[k] == settings[origins[k]] } by {
    means_the_same(schema, before, before[origins[k]], new)
  }
}

proof fn keeps_order(before: [Setting], after: [Setting], origins: [Size]) {
  require is_selection(before, after, origins)
  require every at in 0..before.size { origins.has(at) or has_kept_twin(before, origins, at) }
  decreases before.size

  claim after.deduped() == before.deduped()

  if before.size > 0 {
    last = before.size - 1
    if not origins.has(last) {
      keeps_order(before[..last], after, origins)
    } else if last > 0 and not origins.has(last - 1) and before[last - 1] == before[last] {
      // It makes no difference which of two equal neighbors is the one that's kept.
      keeps_order(before[..last], after, origins[..after.size - 1] + [last - 1])
    } else {
      keeps_order(before[..last], after[..after.size - 1], origins[..after.size - 1])
    }
  }
}

proof fn keeps_last_word(before: [Setting], after: [Setting], origins: [Size], names: [List<u8>]) {
  require drops_only_repeats(before, after, origins)

  claim last_word(after, names) == last_word(before, names)

  if before.find_last_where(setting => names.has(setting.name)) is some(at) {
    // The last word is kept, or else it ends a run of equal settings that begins with a kept one.
    prove any origin in origins {
      origin <= at and every i in origin..=at { before[i] == before[at] }
    }
  }
}

proof fn keeps_values(before: [Setting], after: [Setting], origins: [Size], name: [u8]) {
  require drops_only_repeats(before, after, origins)

  claim only(after, name) == only(before, name)
    or every setting in only(before, name) + only(after, name) {
      only(before, name).first() == setting
    }

  if every at, setting in before { setting.name != name or origins.has(at) } {
    selection_keeps(before, after, origins, name)
  }
}

proof fn selection_keeps(before: [Setting], after: [Setting], origins: [Size], name: [u8]) {
  require is_selection(before, after, origins)
  require every at, setting in before { setting.name != name or origins.has(at) }
  decreases before.size

  claim only(after, name) == only(before, name)

  if before.size > 0 {
    rest = before.size - 1
    if origins.last() == rest {
      selection_keeps(before[..rest], after[..after.size - 1], origins[..after.size - 1], name)
    } else {
      selection_keeps(before[..rest], after, origins, name)
    }
  }
}
