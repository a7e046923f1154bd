fn rule_of(line: Str) -> Rule {
  schema = parse(line)
  some(:current(rule)) = schema.find("a") else panic("the line should declare a")
  rule
}

test "each kind of value" {
  expect rule_of("a flag") == Rule { kind: :flag }
  expect rule_of("  a\tbool\r\n") == Rule { kind: :bool }
  expect rule_of("a optional text") == Rule { kind: :text, is_optional: true }
  expect rule_of("a int").kind == :int(Int.min_value(), Int.max_value())
  expect rule_of("a int -1..0xff").kind == :int(-1, 255)
  expect rule_of("a int 3..3").kind == :int(3, 3)
  expect rule_of(`a enum on "Windows 2020" ""`).kind == :choice(["on", "Windows 2020", ""])
}

test "a comment's words aren't choices" {
  expect rule_of("# 3\" disks\n\na enum x y#1 \"z #2\" # or \"w").kind
    == :choice(["x", "y#1", "z #2"])
}

test "a dash and an underscore are the same in a name, and capitals aren't" {
  schema = parse("log-buf_len text")
  expect schema.find(each("log_buf_len", "log-buf-len")) is not none
  expect schema.find("LOG_BUF_LEN") is none
}

test "an alias leads to the newest name, in whatever order they're declared" {
  schema = parse(each("a alias b\nb alias c\nc flag", "c flag\nb alias c\na alias b"))
  expect schema.find(each("a", "b")) is some(:alias("c"))
}

test "init's arguments are allowed only if the schema says so" {
  expect parse("-- unchecked").allows_init_arguments and not parse("").allows_init_arguments
}

test "a mistake is reported with its line" {
  line = each(
    "a",
    "a number",
    "a flag x",
    "a enum",
    "a enum \"x",
    "a int 7..0",
    "a int 0..",
    "a int 0..010",
    "a int 0..99999999999999999999",
    "a optional",
    "a optional alias o-k",
    "a alias",
    "a alias missing",
    "a alias a",
    "a alias b\nb alias a",
    "a alias --",
    "a=1 flag",
    "\"a b\" flag",
    "\"\" flag",
    "-- flag",
    "o_k bool",
    "o_k alias o-k",
  )

  expect parse("o-k flag\n{line}\nlast flag") fails SchemaError { line_number: 2, .. }
}
