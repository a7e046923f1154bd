// The steps behind the claims on `apply`.
part of amendments

spec fn is_kernel_word(word: Text) -> Bool {
  is_one_word(word.bytes) and not stops_the_kernel(word.bytes)
}

spec fn are_kernel_parameters(parameters: [Parameter]) -> Bool {
  are_separate_words(parameters)
    and every parameter in parameters { not stops_the_kernel(parameter.spelling.bytes) }
}

spec fn are_new_parameters(parameters: [Parameter]) -> Bool {
  every parameter in parameters { parameter.gap == " " and is_kernel_word(parameter.spelling) }
}

spec fn is_plan_for(
  schema: Schema,
  sets: [Parameter],
  original: [Parameter],
  name: [u8],
  plan: Plan,
) -> Bool {
  wanted = named(schema, words_in(sets), name)
  found = named(schema, words_in(original), name)
  match plan {
    :leave => found == wanted
    :append => found.is_empty()
    :replace(last, replacements) => found != wanted
      and last < original.size
      and setting_in(schema, original[last].spelling) == name
      and words_in(replacements) == wanted
      and (every word in words_in(replacements) { setting_in(schema, word) == name })
      and are_new_parameters(replacements)
  }
}

spec fn are_plans_for(
  schema: Schema,
  sets: [Parameter],
  original: [Parameter],
  plans: Map<Text, Plan>,
) -> Bool {
  (every name: Text {
    plans.has(name) == any set in sets { setting_in(schema, set.spelling) == name.bytes }
  }) and every name, plan in plans { is_plan_for(schema, sets, original, name.bytes, plan) }
}

spec fn are_groups_of(
  schema: Schema,
  sets: [Parameter],
  groups: Map<Text, List<Parameter>>,
) -> Bool {
  (every name: Text {
    groups.has(name) == any set in sets { setting_in(schema, set.spelling) == name.bytes }
  })
    and every name, group in groups {
      words_in(group) == named(schema, words_in(sets), name.bytes) and are_new_parameters(group)
    }
}

proof fn stays_separate(first: [Parameter], second: [Parameter]) {
  require are_kernel_parameters(first), are_kernel_parameters(second)
  require first.is_empty() or second.is_empty() or second[0].gap.size > 0

  claim are_kernel_parameters(first + second)
}

// What stands for one more parameter is that parameter, nothing, or all the sets of its name.
proof fn one_more(
  requested: Amendments,
  schema: Schema,
  before: [Text],
  after: [Text],
  word: Text,
  new: [Text],
) {
  require requested.keeps_others(schema, before, after)
  require every other in new { setting_in(schema, other) == setting_in(schema, word) }
  require requested.is_set(schema, word)
    or new == if requested.is_removed(schema, word) { [] } else { [word] }

  claim requested.keeps_others(schema, before + [word], after + new)
  claim every name: Text {
    is_own = name.bytes == setting_in(schema, word)
    named(schema, after + new, name.bytes)
        == named(schema, after, name.bytes) + (if is_own { new } else { [] })
      and named(schema, before + [word], name.bytes)
        == named(schema, before, name.bytes) + (if is_own { [word] } else { [] })
  }
}

spec fn is_appended(schema: Schema, plans: Map<Text, Plan>, set: Parameter) -> Bool {
  any name, plan in plans {
    name.bytes == setting_in(schema, set.spelling) and plan is :append
  }
}

proof fn appends_whole_names(
  schema: Schema,
  sets: [Parameter],
  plans: Map<Text, Plan>,
  name: Text,
) {
  decreases sets.size

  claim named(schema, words_in(sets.filter(set => is_appended(schema, plans, set))), name.bytes)
    == if plans.get(name) is some(:append) { named(schema, words_in(sets), name.bytes) } else { [] }

  if sets.size > 0 {
    appends_whole_names(schema, sets[..sets.size - 1], plans, name)
  }
}

proof fn appending_finishes(
  requested: Amendments,
  schema: Schema,
  original: [Parameter],
  plans: Map<Text, Plan>,
  kept: [Text],
  appended: [Parameter],
) {
  spec sets = requested.sets

  require are_plans_for(schema, requested.sets, original, plans)
  require appended == requested.sets.filter(set => is_appended(schema, plans, set))
  require requested.keeps_others(schema, words_in(original), kept)
  require every name, plan in plans {
    named(schema, kept, name.bytes)
      == if plan is :append { [] } else { named(schema, words_in(requested.sets), name.bytes) }
  }

  claim requested.has_sets(schema, kept + words_in(appended))
  claim requested.keeps_others(schema, words_in(original), kept + words_in(appended))
  claim if requested.has_sets(schema, words_in(original)) { appended.is_empty() }

  prove every set in sets { plans.has(setting_key(schema, set)) }
  prove every name, _ in plans {
    named(schema, kept + words_in(appended), name.bytes)
      == named(schema, words_in(sets), name.bytes)
  } by {
    appends_whole_names(schema, sets, plans, name)
  }

  prove every word in words_in(appended) { requested.is_set(schema, word) }
}

proof fn is_met_once_applied(requested: Amendments, schema: Schema, before: [Text], after: [Text]) {
  require requested.has_sets(schema, after), requested.keeps_others(schema, before, after)

  claim requested.is_met_by(schema, after)

  prove every word in after {
    requested.is_set(schema, word)
      or after.filter(other => not requested.is_set(schema, other)).has(word)
  }
}

proof fn aliases_keep_it_met(
  requested: Amendments,
  schema: Schema,
  before: [Parameter],
  after: [Parameter],
  origins: [Size],
) {
  require are_kernel_parameters(before),
    aliases.has_aliases_replaced(schema, before, after, origins)
  require every set in requested.sets { not aliases.is_alias(schema, set) }
  require requested.is_met_by(schema, words_in(before))

  claim requested.is_met_by(schema, words_in(after))

  prove every k, new in after {
    setting_in(schema, new.spelling) == setting_in(schema, before[origins[k]].spelling)
      and value_in(new.spelling.bytes) == value_in(before[origins[k]].spelling.bytes)
  } by {
    aliases.means_the_same(schema, before, before[origins[k]], new)
  }

  prove every set in requested.sets {
    named(schema, words_in(after), setting_in(schema, set.spelling))
      == named(schema, words_in(before), setting_in(schema, set.spelling))
  } by {
    name = setting_in(schema, set.spelling)
    prove every own in before {
      if setting_in(schema, own.spelling) == name { not aliases.is_alias(schema, own) }
    } by {
      prove if setting_in(schema, own.spelling) == name {
        named(schema, words_in(before), name).has(own.spelling)
      }

      prove if setting_in(schema, own.spelling) == name {
        words_in(requested.sets).has(own.spelling)
      }
    }

    selection_keeps(schema, words_in(before), words_in(after), origins, name)
  }
}

// `after` comes from the words of `before` at `origins`, and those of one name are all unchanged.
proof fn selection_keeps(
  schema: Schema,
  before: [Text],
  after: [Text],
  origins: [Size],
  name: [u8],
) {
  require origins.size == after.size
  require every k, origin in origins {
    origin < before.size
      and setting_in(schema, after[k]) == setting_in(schema, before[origin])
      and (setting_in(schema, after[k]) != name or after[k] == before[origin])
      and every earlier in 0..k { origins[earlier] < origin }
  }

  require every at, word in before { setting_in(schema, word) != name or origins.has(at) }
  decreases before.size

  claim named(schema, after, name) == named(schema, before, name)

  if before.size > 0 {
    rest = before.size - 1
    if origins.last() == rest {
      selection_keeps(
        schema,
        before[..rest],
        after[..after.size - 1],
        origins[..after.size - 1],
        name,
      )
    } else {
      selection_keeps(schema, before[..rest], after, origins, name)
    }
  }
}
