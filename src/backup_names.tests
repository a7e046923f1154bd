const crowd: List<Text> = [
  "a.10.bak",
  "a.2.bak",
  "a.1.50.bak",
  "ab.70.bak",
  "a.90",
  "a.30.undo.bak",
  "a.undo.40.bak",
]

expect next("a", :rewrite, crowd) == "a.11.bak"
expect next("a", :undo, crowd) == "a.31.undo.bak"
expect next("a.undo", :undo, crowd) == "a.undo.1.undo.bak"
expect next("a", :rewrite, ["a.07.bak"]) == "a.8.bak"

expect last_rewrites(crowd) == Map.of_pairs([
  ("a", "a.10.bak"),
  ("a.1", "a.1.50.bak"),
  ("ab", "ab.70.bak"),
  ("a.undo", "a.undo.40.bak"),
])

test "a name that rewrite couldn't have given is passed over" {
  name = each(
    "a.bak",
    "a..bak",
    "a.0.bak",
    "a.07.bak",
    "a.+7.bak",
    "a.-7.bak",
    "a.7_0.bak",
    "a.0x7.bak",
    "a.7.BAK",
    "a.7.bak~",
    ".a.7.bak.saving~",
    "a.7.undo.bak",
    "a.18446744073709551617.bak",
    "a.{"9".repeat(50)}.bak",
  )

  expect last_rewrites([name]).is_empty()
}

test "the highest number that rewrite can give is found" {
  earlier = "a.{u64.max_value()}.bak"
  newest = next("a", :rewrite, [earlier])
  expect last_rewrites([earlier, newest]).get("a") == "a.18446744073709551616.bak"
}

// Each of these looks like the start of another's backups.
table Lookalike | file_name: Str {
  plain         | "a"
  numbered      | "a.1"
  undone        | "a.1.undo"
  backed        | "a.1.bak"
  dotted        | "a."
}

data Save { entry: Lookalike, maker: Maker }

test "whatever was saved, each entry's last rewrite is found" (saves: List<Save>) {
  var names = List<Text>(), expected = Map<Text, Text>()
  for save in saves {
    name = next(save.entry.file_name, save.maker, names)
    expect not names.has(name)
    if save.maker is :rewrite { expected[save.entry.file_name] = name }
    names.push(name)
  }

  expect last_rewrites(names.sorted()) == expected
}
