// What the options have to do to a line, in terms of its words, which leave out the blanks.
part of amendments

spec fn words_in(parameters: [Parameter]) -> [Text] {
  parameters.map(parameter => parameter.spelling)
}

spec fn setting_in(schema: Schema, word: Text) -> [u8] {
  aliases.setting_of(schema, Parameter { gap: "", spelling: word })
}

spec fn named(schema: Schema, words: [Text], name: [u8]) -> [Text] {
  words.filter(word => setting_in(schema, word) == name)
}

spec fn Amendments.is_set(self, schema: Schema, word: Text) -> Bool {
  any set in @sets { setting_in(schema, set.spelling) == setting_in(schema, word) }
}

spec fn Amendments.is_removed(self, schema: Schema, word: Text) -> Bool {
  any removal in @removals {
    removal.setting.bytes == setting_in(schema, word)
      and (removal.value is none or removal.value?.bytes == value_in(word.bytes))
  }
}

// Each name that's set has just the spellings that were given for it, in that order.
spec fn Amendments.has_sets(self, schema: Schema, words: [Text]) -> Bool {
  every set in @sets {
    name = setting_in(schema, set.spelling)
    named(schema, words, name) == named(schema, words_in(@sets), name)
  }
}

// Those whose names aren't set are as they were, in order, apart from just those that are removed.
spec fn Amendments.keeps_others(self, schema: Schema, before: [Text], after: [Text]) -> Bool {
  after.filter(word => not @is_set(schema, word))
    == before.filter(word => not @is_set(schema, word) and not @is_removed(schema, word))
}

// The line is already as the options ask.
spec fn Amendments.is_met_by(self, schema: Schema, words: [Text]) -> Bool {
  @has_sets(schema, words)
    and every word in words { @is_set(schema, word) or not @is_removed(schema, word) }
}

// Replacing aliases undoes nothing that the options did, and brings back nothing that they removed.
// So once a line has been written, the same command proposes that same line.
pub proof fn a_second_run_changes_nothing(
  schema: Schema,
  requested: Amendments,
  text: Str,
  amended: Str,
  proposed: Str,
) {
  // `parse` claims this of its result.
  require every set in requested.sets { not aliases.is_alias(schema, set) }

  // These are the first run's steps, in which each line is parsed.
  require requested.apply(schema, text).text == amended
  require aliases.replace_in(schema, amended).text == proposed
  require command_line.parse(text) returns _, command_line.parse(amended) returns _

  claim if command_line.parse(proposed) returns line {
    requested.is_met_by(schema, words_in(line.kernel_parameters()))
  }

  claim if command_line.parse(proposed) returns _ and approval.is_allowed(schema, proposed) {
    aliases.replace_in(schema, requested.apply(schema, proposed).text).text == proposed
  }

  if command_line.parse(text) returns old_line
      and command_line.parse(amended) returns before
      and command_line.parse(proposed) returns after {
    new_words = words_in(before.kernel_parameters())
    is_met_once_applied(requested, schema, words_in(old_line.kernel_parameters()), new_words)
    origins = aliases.replace_in(schema, amended).origins
    aliases_keep_it_met(
      requested,
      schema,
      before.kernel_parameters(),
      after.kernel_parameters(),
      origins,
    )
  }
}
