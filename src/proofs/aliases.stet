// The steps behind the claims on `rewrite`.
part of aliases

spec fn is_mention_of(schema: Schema, parameter: Parameter, mention: Mention) -> Bool {
  mention.written == key_of(parameter.name())
    and mention.current.bytes == setting_of(schema, parameter)
    and mention.value == parameter.value()
}

spec fn keeps_gaps(before: [Parameter], after: [Parameter], origins: [Size]) -> Bool {
  origins.size == after.size and every k, origin in origins {
    origin < before.size and after[k].gap == before[if k == 0 { 0 } else { origin }].gap
  }
}

proof fn mentions_agree(schema: Schema, parameters: [Parameter], mentions: [Mention], at: Size) {
  require mentions.size == parameters.size, at < parameters.size, is_alias(schema, parameters[at])
  require every i, mention in mentions { is_mention_of(schema, parameters[i], mention) }

  claim every i, other in mentions {
    (other.written == mentions[at].current)
      == (other.current == mentions[at].current and not is_alias(schema, parameters[i]))
  }
}

proof fn renaming_keeps_the_rest(word: [u8], name: [u8]) {
  require is_one_word(word), not name_in(word).has('"'), is_name(name)

  claim is_one_word(with_name(word, name))
  claim name_in(with_name(word, name)) == name
  claim value_in(with_name(word, name)) == value_in(word)
}

proof fn means_the_same(schema: Schema, parameters: [Parameter], own: Parameter, new: Parameter) {
  require is_one_word(own.spelling.bytes), not stops_the_kernel(own.spelling.bytes)
  require new.spelling.bytes == new_spelling(schema, parameters, own)

  claim is_one_word(new.spelling.bytes) and not stops_the_kernel(new.spelling.bytes)
  claim setting_of(schema, new) == setting_of(schema, own) and new.value() == own.value()

  if schema.find(own.name()) is some(:alias(name)) {
    prove not key_of(own.name()).bytes.has('"')
    renaming_keeps_the_rest(own.spelling.bytes, name.bytes)
  }
}

proof fn stays_separate(schema: Schema, before: [Parameter], after: [Parameter], origins: [Size]) {
  require is_rewrite(schema, before, after, origins), keeps_gaps(before, after, origins)
  require are_separate_words(before),
    every old_one in before { not stops_the_kernel(old_one.spelling.bytes) }

  claim are_separate_words(after)
  claim every new in after { not stops_the_kernel(new.spelling.bytes) }

  prove every k, new in after {
    is_one_word(new.spelling.bytes) and not stops_the_kernel(new.spelling.bytes)
  } by {
    means_the_same(schema, before, before[origins[k]], new)
  }
}
