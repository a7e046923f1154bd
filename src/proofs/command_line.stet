// The steps behind the claims on parsing and printing.
part of command_line

proof fn blanks_are_well_formed(bytes: [u8]) {
  require are_blanks(bytes)

  claim is_well_formed(bytes)
}

proof fn well_formed_join(a: [u8], b: [u8]) {
  require is_well_formed(a)

  claim is_well_formed(a + b) == is_well_formed(b)
}

proof fn spelling_is_well_formed(parameters: [Parameter]) {
  require are_separate_words(parameters)
  decreases parameters.size

  claim is_well_formed(spelled_out(parameters))

  if parameters.last() is some(last) {
    rest = parameters[..parameters.size - 1]
    spelling_is_well_formed(rest)
    well_formed_join(spelled_out(rest), last.gap.bytes)
  }
}

// A text can be cut into words in only one way. The proof works back from the end of the text.
proof fn has_one_reading(a: [Parameter], a_ending: [u8], b: [Parameter], b_ending: [u8]) {
  require are_separate_words(a), are_blanks(a_ending), are_separate_words(b), are_blanks(b_ending)
  require spelled_out(a) + a_ending == spelled_out(b) + b_ending
  decreases a.size

  claim a == b and a_ending == b_ending

  ends_in_a_word(a)
  ends_in_a_word(b)
  if a.last() is some(a_last) and b.last() is some(b_last) {
    a_rest = a[..a.size - 1]
    b_rest = b[..b.size - 1]
    a_lead = spelled_out(a_rest) + a_last.gap.bytes
    b_lead = spelled_out(b_rest) + b_last.gap.bytes
    last_word_is_no_longer(a_lead, a_last.spelling.bytes, b_lead, b_last.spelling.bytes)
    last_word_is_no_longer(b_lead, b_last.spelling.bytes, a_lead, a_last.spelling.bytes)
    has_one_reading(a_rest, a_last.gap.bytes, b_rest, b_last.gap.bytes)
  }
}

spec fn ends_in_a_blank(bytes: [u8]) -> Bool { bytes.last() is some(' ' | '\t') }

proof fn ends_in_a_word(parameters: [Parameter]) {
  require are_separate_words(parameters)

  claim not ends_in_a_blank(spelled_out(parameters))
  claim spelled_out(parameters).is_empty() == parameters.is_empty()
}

proof fn last_word_is_no_longer(a_lead: [u8], a: [u8], b_lead: [u8], b: [u8]) {
  require a_lead + a == b_lead + b, is_one_word(a), is_one_word(b)
  require b_lead.is_empty() or ends_in_a_blank(b_lead)

  claim a.size <= b.size

  if a.size > b.size {
    // Then `a` has a blank just before `b`. That's inside quotes, which `b` would have to close.
    blank = a.size - b.size - 1
    prove a[blank] == (b_lead + b)[b_lead.size - 1] and a[blank + 1..] == b
  }
}
