const site = """
  ro flag
  quiet flag
  console optional text
  level int 0..7
  new-name optional text
  old_name alias new_name
  oldest alias old_name
  -- unchecked
  """

fn amended(text: Str, sets: [Text] = [], removals: [Text] = []) -> Amended {
  site_schema = schema.parse(site)
  parse(site_schema, sets, removals).apply(site_schema, text)
}

fn refusal(sets: [Text] = [], removals: [Text] = []) -> Text? {
  _ = parse(schema.parse(site), sets, removals) catch OptionError(e) { return e.message }
  none
}

test "a name is removed wherever it is, with any value, and needn't be in the schema" {
  outcome = amended(`a=1 ro "a=2 3" A a quiet`, removals: ["a", "missing"])
  expect outcome.text == "ro A quiet"
  expect outcome.notes() == ["a=1 is removed", `"a=2 3" is removed`, "a is removed"]
}

test "a name with a value removes just that value, however either is quoted" {
  text = `console=a console console= "console=a" console=ab console="a" console=""`
  expect amended(text, removals: [each("console=a", `console="a"`, `"console=a"`)]).text
    == `console console= console=ab console=""`
  expect amended(text, removals: ["console="]).text
    == `console=a console "console=a" console=ab console="a"`
}

test "an old name counts as its replacement, in the option and on the line" {
  name = each("new_name", "old-name", "oldest")
  text = "oldest=1 ro new-name=2 old_name=1"
  expect amended(text, removals: [name]).text == "ro"
  expect amended(text, removals: ["{name}=1"]).text == "ro new-name=2"
}

test "a removed parameter goes with the blanks before it, or after it if it's first" {
  (text, expected) = each(
    ("ro  quiet\tx ", "ro\tx "),
    ("ro  quiet\t", "ro\t"),
    ("quiet  ro\tx", "ro\tx"),
    ("quiet  quiet\tro ", "ro "),
    ("quiet  quiet\t", ""),
    ("quiet  --\tquiet ", "--\tquiet "),
    ("", ""),
  )

  expect amended(text, removals: ["quiet"]).text == expected
}

test "a line that can't be parsed is left alone" {
  expect amended(`quiet x="`, removals: ["quiet"]) == Amended { text: `quiet x="` }
}

test "a --remove has to be one kernel parameter" {
  argument = each("", " ", "a b", "a=b c", " a", "a\t", "--", `"--"`, "a --", "-- a")
  expect refusal(removals: ["ro", argument]) == "--remove {argument} isn't one kernel parameter"
  expect refusal(removals: [`a="b`]) == `--remove a="b: a quote is never closed`
  expect refusal(removals: [system.decode_file_name(['a', 0xe9])])?.ends_with("isn't UTF-8") == true
}

test "a --remove can name what a line mustn't have" {
  expect amended("root=café level=9 ro", removals: ["root=café", "level=9"]).text == "ro"
}

test "a name's sets replace all its parameters, and stand together where the last one stood" {
  outcome = amended("oldest=1  ro\tnew_name=2  quiet -- new_name=3", sets: [
    `"new-name=a b"`,
    "level=1",
    "new_name",
    "new_name",
  ])

  expect outcome.text == "ro\t\"new-name=a b\" new_name new_name  quiet level=1 -- new_name=3"
  expect outcome.notes() == [
    "oldest=1 is removed",
    "new_name=2 is removed",
    `"new-name=a b" is added`,
    "level=1 is added",
    "new_name is added",
    "new_name is added",
  ]
}

test "parameters stay where they are only if they have just those spellings, in that order" {
  sets: List<Text> = ["console=a", "console=b"]
  expect amended("console=a\tro  console=b ", sets) == Amended { text: "console=a\tro  console=b " }

  text = each(
    "console=b ro console=a",
    `console=a ro console="b"`,
    "console=a console=a ro console=b",
    "ro console=a",
  )

  expect amended(text, sets).text == "ro console=a console=b"
}

test "names that the line lacks follow the kernel's last parameter, in the order given" {
  expect amended("ro  -- console=a", sets: ["console=a", "level=1", "console=b"]).text
    == "ro console=a level=1 console=b  -- console=a"
}

test "a new parameter is set off by one space, and no line begins with a blank" {
  (text, expected) = each(
    ("", "level=1"),
    ("ro\t", "ro level=1\t"),
    ("--  x ", "level=1 --  x "),
    ("quiet\t", "level=1"),
    ("quiet\t-- x", "level=1 -- x"),
    ("quiet\tlevel=2\t", "level=1\t"),
    ("level=2\tlevel=3  ro", "level=1  ro"),
  )

  expect amended(text, sets: ["level=1"], removals: ["quiet"]).text == expected
}

test "a --set has to be one kernel parameter" {
  argument = each("", "console=a b", " ro", "ro ", "--", "ro --", "-- ro")
  expect refusal(sets: ["ro", argument]) == "--set {argument} isn't one kernel parameter"
}

test "a --set has to pass the check alone" {
  (argument, problem) = each(
    ("oldest=1", "oldest is an old name for new_name"),
    ("quite", `"quite" isn't in the schema`),
    ("ro=1", "ro=1 isn't allowed: ro takes no value"),
    ("console=\"a\nb\"", "the line has a control character"),
    ("console=é", "U+00E9 is outside quotes, where only ASCII is allowed"),
    ("console={"x".repeat(2040)}", "the line has 2048 bytes, and the limit is 2047"),
  )

  expect refusal(sets: [argument]) == "--set {argument}: {problem}"
}

test "a --set has the bytes that were typed, and is refused if they aren't UTF-8" {
  typed = "console=\"é\u{10fee9}\""
  expect amended("", sets: [system.decode_file_name(typed.bytes)]).text == typed

  latin_1 = system.decode_file_name(concat(["console=\"", [u8(0xe9)], "\""]))
  expect refusal(sets: [latin_1]) == "--set {latin_1} isn't UTF-8"
}

test "a name can't be both set and removed, under any spelling or with any value" {
  removal = each("new-name", "oldest", "new_name=2")
  expect refusal(sets: ["ro", "new-name=1"], removals: ["quiet", removal])
    == "--remove {removal}: new_name is both set and removed"
}

// What a word means is written beside it, so that the model needs no parser and no schema.
table Word   | text: Str       | name: Str | value: Str | can_be_set: Bool {
  ro         | "ro"            | "ro"      | "bare"     | true
  tty        | "console=a"     | "console" | "a"        | true
  quoted_tty | `"console=a"`   | "console" | "a"        | true
  serial     | `console="b c"` | "console" | "b c"      | true
  console    | "console"       | "console" | "bare"     | true
  newest     | "new-name=1"    | "new"     | "1"        | true
  older      | "old_name=1"    | "new"     | "1"        | false
  oldest     | "oldest=2"      | "new"     | "2"        | false
  old_bare   | "oldest"        | "new"     | "bare"     | false
  unknown    | "x"             | "x"       | "bare"     | false
}

table Blanks | text: Str {
  space      | " "
  tab        | "\t"
  both       | " \t"
}

// A word and the blanks after it.
data Piece { text: Text, blanks: Text }

// Follows what README.md and NOTES.md say of the options, a piece at a time. `tail` is empty, or
// begins with `--`.
fn model(words: [(Word, Blanks)], tail: Str, sets: [Word], removals: [Word]) -> (Text, List<Text>) {
  var pieces = words.map(((word, blanks)) => Piece { text: word.text, blanks: blanks.text })
  var notes = List<Text>(), added = List<Text>()
  is_as_asked = sets.map(
    set => words.map(pair => pair.0).filter(word => word.name == set.name)
      == sets.filter(other => other.name == set.name)
  )

  var at = 0
  for index, (word, _) in words {
    own_sets = sets.filter(set => set.name == word.name)
    is_replaced = sets.find_where(set => set.name == word.name) is some(i) and not is_as_asked[i]
    is_removed = removals.any(
      removal => removal.name == word.name
        and (removal.value == "bare" or removal.value == word.value)
    )

    if is_replaced or is_removed { notes.push("{word.text} is removed") }
    if is_replaced and words[index + 1..].all(later => later.0.name != word.name) {
      pieces[at].text = own_sets.map(set => set.text).join(" ")
      at += 1
    } else if is_replaced or is_removed {
      gone = pieces.remove(at)
      if at > 0 { pieces[at - 1].blanks = gone.blanks }
    } else {
      at += 1
    }
  }

  for index, set in sets {
    if not is_as_asked[index] { notes.push("{set.text} is added") }
    if words.all(pair => pair.0.name != set.name) { added.push(set.text) }
  }

  if not added.is_empty() {
    if edit pieces.last() is some(last) {
      last.text.add(" {added.join(" ")}")
    } else {
      pieces.push(Piece { text: added.join(" "), blanks: if tail == "" { "" } else { " " } })
    }
  }

  (pieces.map(piece => piece.text + piece.blanks).join("") + tail, notes)
}

type FewWords = List<Word> where it.size <= 4

test "the options do as a plain model does, and a second run changes nothing" (
  words: List<(Word, Blanks)>,
  has_init_arguments: Bool,
  to_set: FewWords,
  to_remove: FewWords,
) {
  sets = to_set.filter(word => word.can_be_set)
  set_texts = sets.map(word => Text(word.text))
  removal_texts = to_remove.map(word => Text(word.text))
  if to_remove.any(removal => sets.any(set => set.name == removal.name)) {
    expect refusal(set_texts, removal_texts)?.ends_with("is both set and removed") == true
  }

  removals = to_remove.filter(removal => sets.all(set => set.name != removal.name))
  removed_texts = removals.map(word => Text(word.text))
  tail = if has_init_arguments { "--\tro  oldest=2 " } else { "" }
  text = words.map(((word, blanks)) => word.text + blanks.text).join("") + tail
  outcome = amended(text, set_texts, removed_texts)
  expect (outcome.text, outcome.notes()) == model(words, tail, sets, removals)

  proposed = aliases.replace_in(schema.parse(site), outcome.text).text
  expect amended(proposed, set_texts, removed_texts) == Amended { text: proposed }
}
