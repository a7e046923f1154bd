// What the options have to do to a line, in terms of its words, which leave out the blanks.
part of amendments

spec fn words_in(parameters: [Parameter]) -> [Text] {
  parameters.map(parameter => parameter.spelling)
}

spec fn setting_in(schema: Schema, word: Text) -> [u8] {
  aliases.setting_of(schema, Parameter { gap: "", spelling: word })
}

spec fn named(schema: Schema, words: [Text], name: [u8]) -> [Text] {
  words.filter(word => setting_in(schema, word) == name)
}

spec fn Amendments.is_set(self, schema: Schema, word: Text) -> Bool {
  any set in @sets { setting_in(schema, set.spelling) == setting_in(schema, word) }
}

spec fn Amendments.is_removed(self, schema: Schema, word: Text) -> Bool {
  any removal in @removals {
    removal.name.bytes == setting_in(schema, word)
      and (removal.value is none or removal.value?.bytes == value_in(word.bytes))
  }
}

// Each name that's set has just the spellings that were given for it, in that order.
spec fn Amendments.has_sets(self, schema: Schema, words: [Text]) -> Bool {
  every set in @sets {
    name = setting_in(schema, set.spelling)
    named(schema, words, name) == named(schema, words_in(@sets), name)
  }
}

// Those whose names aren't set are as they were, in order, apart from just those that are removed.
spec fn Amendments.keeps_others(self, schema: Schema, before: [Text], after: [Text]) -> Bool {
  after.filter(word => not @is_set(schema, word))
    == before.filter(word => not @is_set(schema, word) and not @is_removed(schema, word))
}

// The line is already as the options ask.
spec fn Amendments.is_met_by(self, schema: Schema, words: [Text]) -> Bool {
  @has_sets(schema, words)
    and every word in words { @is_set(schema, word) or not @is_removed(schema, word) }
}
