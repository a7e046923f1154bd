// What the schema can say about one parameter's value, and whether a value meets it.

pub type Kind =
  | flag  // has no value
  | bool
  | text
  | int(low: Int, high: Int)  // both ends are allowed
  | choice(List<Text>)

pub data Rule {
  kind: Kind,
  is_optional: Bool = false,  // the value may be left out, as in both `nosmt` and `nosmt=force`
}

const bool_words: List<Text> = ["0", "1", "n", "y", "N", "Y", "no", "yes", "off", "on"]

// Reads a decimal number, or a hexadecimal one after 0x. A leading zero or a plus sign is refused,
// since parts of the kernel disagree on them: 010 is eight to most, and ten to some.
pub fn read_number(text: Str) -> Int? {
  claim if result is some(number) { spells(text, number) }

  if text.strip_prefix("0x") is some(digits) { return digits.parse_digits(16) }
  number = try text.to_int()
  if text == "{number}" { number } else { none }
}

pub spec fn spells(text: [u8], number: Int) -> Bool {
  text == signed_decimal(number)
    or (text.size > 2 and text[..2] == "0x".bytes and value_of_digits(text[2..], 16) == number)
}

// `value` is none for a bare parameter.
pub fn Rule.allows(self, value: Str?) -> Bool {
  claim if value is none { result == (@kind is :flag or @is_optional) }
  claim if value is some(text) {
    match @kind {
      :flag => not result
      :bool => result == (text is "0" | "1" | "n" | "y" | "N" | "Y" | "no" | "yes" | "off" | "on")
      :text => result
      :int(low, high) => if result {
        any number in low..=high { spells(text, number) }
      }
      :choice(choices) => result == any choice in choices { choice == text }
    }
  }

  // A number that's in range isn't refused if it's written in plain decimal.
  claim if @kind is :int(low, high) and value is some(text) {
    if any number in low..=high { text.bytes == signed_decimal(number) } { result }
  }

  text = value else return @kind is :flag or @is_optional
  match @kind {
    :flag => false
    :bool => bool_words.has(text)
    :text => true
    :int(low, high) => read_number(text) is some(number) and low <= number <= high
    :choice(choices) => choices.has(text)
  }
}

// What the rule allows, to follow the word "takes".
pub fn Rule.description(self) -> Text {
  values: Text = match @kind {
    :flag => return "no value"
    :bool => "one of {bool_words.join(", ")}"
    :text => "a value"
    :int(low, high) => "an integer from {low} to {high}, with no leading zero"
    :choice(choices) => "one of {choices.map(choice => "\"{choice}\"").join(", ")}"
  }

  if @is_optional { "no value, or {values}" } else { values }
}
