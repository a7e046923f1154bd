test "a range includes both of its ends, and nothing beyond them" {
  rule = Rule { kind: :int(-1, 16) }
  expect rule.allows(each("-1", "0", "16", "0x10", "0xF"))
  expect not rule.allows(each("-2", "17", "0x11", "18446744073709551617", "0x10000000000000001"))
}

test "a number that the kernel could read in another way is refused" {
  expect read_number(each("010", "00", "+1", "-0", "0x", "-0x1", "0x-1", "1k", "1 ", "")) is none
}

test "a number is allowed just when it's in range" (low: Int, high: Int, number: Int) {
  rule = Rule { kind: :int(low, high) }
  expect rule.allows("{number}") == (low <= number <= high)
  if number >= 0 {
    expect rule.allows("0x{number.hex(1)}") == (low <= number <= high)
  }
}

test "a choice or a bool has to match exactly" {
  choice = Rule { kind: :choice(["on", "Windows 2020"]) }
  expect choice.allows(each("on", "Windows 2020"))
  expect not choice.allows(each("ON", "o", "on,on", "Windows", ""))
  expect Rule { kind: :bool }.allows(each("0", "1", "Y", "no", "on"))
  expect not Rule { kind: :bool }.allows(each("2", "true", "only", ""))
}

test "only a flag or an optional value may be bare, and a flag has to be" {
  expect Rule { kind: :flag }.allows(none) and not Rule { kind: :flag }.allows(each("", "1"))
  kind: Kind = each(:bool, :text, :int(0, 1), :choice(["1"]))
  expect not Rule { kind }.allows(none) and Rule { kind }.allows("1")
  expect Rule { kind, is_optional: true }.allows(none)
}

expect Rule { kind: :choice(["a", "b c"]), is_optional: true }.description()
  == `no value, or one of "a", "b c"`
