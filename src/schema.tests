import random

fn rule_of(line: Str) -> Rule {
  schema = parse(line)
  some(:current(rule)) = schema.find("a") else panic("the line should declare a")
  rule
}

test "each kind of value" {
  expect rule_of("a flag") == Rule { kind: :flag }
  expect rule_of("  a\tbool\r\n") == Rule { kind: :bool }
  expect rule_of("a optional text") == Rule { kind: :text, is_optional: true }
  expect rule_of("a int").kind == :int(Int.min_value(), Int.max_value())
  expect rule_of("a int -1..0xff").kind == :int(-1, 255)
  expect rule_of("a int 3..3").kind == :int(3, 3)
  expect rule_of(`a enum on "Windows 2020" ""`).kind == :choice(["on", "Windows 2020", ""])
}

test "a comment's words aren't choices" {
  expect rule_of("# 3\" disks\n\na enum x y#1 \"z #2\" # or \"w").kind
    == :choice(["x", "y#1", "z #2"])
}

test "a dash and an underscore are the same in a name, and capitals aren't" {
  schema = parse("log-buf_len text")
  expect schema.find(each("log_buf_len", "log-buf-len")) is not none
  expect schema.find("LOG_BUF_LEN") is none
}

test "an alias leads to the newest name, in whatever order they're declared" {
  schema = parse(each("a alias b\nb alias c\nc flag", "c flag\nb alias c\na alias b"))
  expect schema.find(each("a", "b")) is some(:alias("c"))
}

test "init's arguments are allowed only if the schema says so" {
  expect parse("-- unchecked").allows_init_arguments and not parse("").allows_init_arguments
}

test "the limit on a line is 2047 bytes, unless the schema gives another" {
  expect parse(each("", "# max_bytes=9", "a enum max_bytes=9")).max_bytes == 2047
  expect parse(each("max_bytes=4095", "a flag\n\tmax_bytes=0xfff  # s390\r\nb flag")).max_bytes
    == 4095
  expect parse("max_bytes=1").max_bytes == 1
  expect parse("max_bytes=9223372036854775807").max_bytes == Int.max_value()
}

test "max_bytes can still be a parameter's name" {
  schema = parse(each("max_bytes=0x11\nmax_bytes flag", "max_bytes flag\nmax_bytes=17"))
  expect schema.max_bytes == 17 and schema.find("max_bytes") == some(:current(Rule { kind: :flag }))
  expect parse("max_bytes int").max_bytes == 2047
}

test "a second limit is refused, even if it's the same" {
  limit = each(1023, 2047)
  expect parse("max_bytes={limit}\nro flag\nmax_bytes=1023") fails SchemaError {
    line_number: 3,
    ..,
  }
}

table Choice | written: Str | meant: Str {
  plain      | "on"         | "on"
  capitals   | "On-2"       | "On-2"
  spaced     | "\"a #b\""   | "a #b"
  empty      | "\"\""       | ""
}

type Shape = flag | bool | text | range(Int, Int) | choices(Choice, List<Choice>)
type Renames = Int where 0 <= it <= 12

// A parameter's rule, and how many times it has been renamed.
data Sample { shape: Shape, is_optional: Bool, renames: Renames }
type Samples = List<Sample> where it.size <= 8

// How a shape is written in a schema, and what that means.
fn Shape.written_and_meant(self) -> (Text, Kind) {
  match self {
    :flag => ("flag", :flag)
    :bool => ("bool", :bool)
    :text => ("text", :text)
    :range(a, b) => ("int {min(a, b)}..{max(a, b)}", :int(min(a, b), max(a, b)))
    :choices(first, rest) => (
      "enum {first.written} {rest.map(choice => choice.written).join(" ")}",
      :choice([Text(first.meant)] + rest.map(choice => Text(choice.meant))),
    )
  }
}

test "a schema is read as it was written, in whatever order its lines are" (
  samples: Samples,
  allows_init_arguments: Bool,
  seed: Int,
) {
  var lines: List<Text> = ["", "# ghost flag"]
  if allows_init_arguments { lines.push("-- unchecked") }
  for i, sample in samples {
    optional = if sample.is_optional { "optional" } else { "" }
    lines.push("P{i}-0\t{optional} {sample.shape.written_and_meant().0} # off")
    for age in 1..=sample.renames { lines.push("P{i}-{age} alias P{i}-{age - 1}") }
  }

  var rng = random.new(seed)
  rng.shuffle(edit lines)
  schema = parse(lines.join("\n"))
  expect schema.allows_init_arguments == allows_init_arguments
  expect schema.declarations.size == samples.sum(sample => 1 + sample.renames)
  for i, sample in samples {
    rule = Rule { kind: sample.shape.written_and_meant().1, is_optional: sample.is_optional }
    expect schema.find("P{i}_0") == some(:current(rule))
    for age in 1..=sample.renames { expect schema.find("P{i}-{age}") == some(:alias("P{i}-0")) }
  }
}

test "a mistake is reported with its line" {
  line = each(
    "a",
    "a number",
    "a flag x",
    "a enum",
    "a enum \"x",
    "a int 7..0",
    "a int 0..",
    "a int 0..010",
    "a int 0..99999999999999999999",
    "a optional",
    "a optional alias o-k",
    "a alias",
    "a alias missing",
    "a alias a",
    "a alias b\nb alias a",
    "a alias --",
    "a=1 flag",
    "\"a b\" flag",
    "\"\" flag",
    "-- flag",
    "-- not unchecked",
    "max_bytes=",
    "max_bytes=0",
    "max_bytes=0x0",
    "max_bytes=-1",
    "max_bytes=+9",
    "max_bytes=010",
    "max_bytes=4K",
    "max_bytes=\"9\"",
    "max_bytes=9223372036854775808",
    "max_bytes=0x8000000000000000",
    "max_bytes=9 flag",
    "max_bytes=9 \"\"",
    "max_bytes=9#x",
    "max_bytes= 9",
    "max_bytes = 9",
    "max-bytes=9",
    "o_k bool",
    "o_k alias o-k",
  )

  expect parse("o-k flag\n{line}\nlast flag") fails SchemaError { line_number: 2, .. }
}

test "an alias that leads to nothing says what isn't declared" {
  text = each("old alias new", "oldest alias older\nolder alias old\nold alias new")
  expect parse(text) fails SchemaError { line_number: 1, message: "new isn't declared" }
}

// Each of three names is a flag, is left out, or is an alias for one of the three.
test "a chain of aliases is only called a circle if it comes back to a name" {
  names: List<Text> = ["a", "b", "c"]
  var lines = List<Text>(), declared = Set<Text>(), next = Map<Text, Text>()
  for name in names {
    choice = each("flag", "left out", "a", "b", "c")
    if choice == "left out" { continue }
    declared.add(name)
    if choice != "flag" { next[name] = choice }
    lines.push(if choice == "flag" { "{name} flag" } else { "{name} alias {choice}" })
  }

  for alias, _ in next {
    var seen = List<Text>(), name = alias
    while not seen.has(name) and next.get(name) is some(replacement) {
      seen.push(name)
      name = replacement
    }

    if declared.has(name) and not seen.has(name) { continue }
    expect parse(lines.join("\n")) fails SchemaError { message, .. }
      and message
        == if seen.has(name) {
          "the aliases from {alias} go round in a circle"
        } else {
          "{name} isn't declared"
        }

    return
  }

  expect parse(lines.join("\n")).declarations.size == declared.size
}
