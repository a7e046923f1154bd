const site = """
  ro flag
  quiet flag
  console optional text
  level int 0..7
  new-name optional text
  old_name alias new_name
  oldest alias old_name
  -- unchecked
  """

fn amended(text: Str, removals: [Text] = []) -> Amended {
  site_schema = schema.parse(site)
  parse(site_schema, removals).apply(site_schema, text)
}

fn refusal(removals: [Text] = []) -> Text? {
  _ = parse(schema.parse(site), removals) catch OptionError(e) { return e.message }
  none
}

test "a name is removed wherever it is, with any value, and needn't be in the schema" {
  outcome = amended(`a=1 ro "a=2 3" A a quiet`, removals: ["a", "missing"])
  expect outcome.text == "ro A quiet"
  expect outcome.notes() == ["a=1 is removed", `"a=2 3" is removed`, "a is removed"]
}

test "a name with a value removes just that value, however either is quoted" {
  text = `console=a console console= "console=a" console=ab console="a" console=""`
  expect amended(text, removals: [each("console=a", `console="a"`, `"console=a"`)]).text
    == `console console= console=ab console=""`
  expect amended(text, removals: ["console="]).text
    == `console=a console "console=a" console=ab console="a"`
}

test "an old name counts as its replacement, in the option and on the line" {
  name = each("new_name", "old-name", "oldest")
  text = "oldest=1 ro new-name=2 old_name=1"
  expect amended(text, removals: [name]).text == "ro"
  expect amended(text, removals: ["{name}=1"]).text == "ro new-name=2"
}

test "a removed parameter goes with the blanks before it, or after it if it's first" {
  (text, expected) = each(
    ("ro  quiet\tx ", "ro\tx "),
    ("ro  quiet\t", "ro\t"),
    ("quiet  ro\tx", "ro\tx"),
    ("quiet  quiet\tro ", "ro "),
    ("quiet  quiet\t", ""),
    ("quiet  --\tquiet ", "--\tquiet "),
    ("", ""),
  )

  expect amended(text, removals: ["quiet"]).text == expected
}

test "a line that can't be parsed is left alone" {
  expect amended(`quiet x="`, removals: ["quiet"]) == Amended { text: `quiet x="` }
}

test "a --remove has to be one kernel parameter" {
  argument = each("", " ", "a b", "a=b c", " a", "a\t", "--", `"--"`, "a --", "-- a")
  expect refusal(removals: ["ro", argument]) == "--remove {argument} isn't one kernel parameter"
  expect refusal(removals: [`a="b`]) == `--remove a="b: a quote is never closed`
  expect refusal(removals: [system.decode_file_name(['a', 0xe9])])?.ends_with("isn't UTF-8") == true
}

test "a --remove can name what a line mustn't have" {
  expect amended("root=café level=9 ro", removals: ["root=café", "level=9"]).text == "ro"
}
