import ./approval

const site = """
  ro flag
  read_only alias ro
  new-name optional text
  old_name alias new_name
  oldest alias old_name
  -- unchecked
  max_bytes=1000000  # so that a generated line isn't refused for its length
  """

fn replaced(text: Str) -> Text { replace_in(schema.parse(site), text).text }

fn actions(text: Str) -> List<Action> {
  replace_in(schema.parse(site), text).changes.map(change => change.action)
}

test "an alias is renamed in place, and keeps its quoting" {
  expect replaced(`read-only  old_name="a b" x `) == `ro  new_name="a b" x `
  expect replaced(`"oldest=a b" "read_only"`) == `"new_name=a b" "ro"`
  expect replaced("old_name=old_name old_name=2") == "new_name=old_name new_name=2"
}

test "an alias that repeats its replacement is dropped, if it's right beside it" {
  expect replaced(`old_name="1" ro read_only new-name=1 oldest=1 old_name=1`)
    == "new_name=\"1\" ro new-name=1 new_name=1"
  expect replaced(`old_name="1" new-name=1 oldest=1 read_only ro`) == "new-name=1 ro"
  expect actions("old_name=1 new_name=1") == [:drop]
  expect replace_in(schema.parse(site), "ro read_only").changes[0].message()
    == "read_only is dropped, since ro already says the same"
}

test "an alias with another parameter between it and its replacement is renamed, not dropped" {
  expect replaced("ro rw read_only") == "ro rw ro"
  expect replaced("read_only rw ro") == "ro rw ro"
  expect replaced("ro rw read_only rw ro") == "ro rw ro rw ro"
  expect replaced(`old_name="1" ro new-name=1 read_only`) == `new_name="1" ro new-name=1 ro`
}

test "an alias whose meaning depends on its place is renamed, though its replacement follows" {
  // Each count is of the page size that comes before it.
  pages = schema.parse("hugepagesz enum 1G 2M\nhugepages int\nnr_hugepages alias hugepages")
  expect replace_in(pages, "hugepagesz=1G nr_hugepages=4 hugepagesz=2M hugepages=4").text
    == "hugepagesz=1G hugepages=4 hugepagesz=2M hugepages=4"
}

test "an alias that disagrees with another name is left for the administrator" {
  text = each(
    "old_name=1 new_name=2",
    "new_name=1 new_name=2 old_name=1",
    "old_name=1 oldest=2",
    "old_name new_name=",
  )

  expect replaced(text) == text and actions(text).has(:conflict)
  expect approval.judge(schema.parse(site), text) is :refused(_)
}

test "init's arguments, and a line that can't be parsed, are left alone" {
  expect replaced("read_only -- ro old_name") == "ro -- ro old_name"
  expect replaced(`read_only x="`) == `read_only x="`
}

table Name | text: Str {
  current  | "new-name"
  older    | "old_name"
  oldest   | "oldest"
  other    | "ro"
}

table Value | text: Str {
  one       | "1"
  spaced    | "a b"
}

type Quoting = around_value | around_all

data Word { name: Name, value: Value?, quoting: Quoting }

fn Word.spelling(self) -> Text {
  some(value) = @value else return @name.text
  if @name is :other { return @name.text }
  match @quoting {
    :around_value => "{@name.text}=\"{value.text}\""
    :around_all => "\"{@name.text}={value.text}\""
  }
}

// Every value that a line gives the renamed setting, under any name, without immediate repeats.
fn values_given(text: Str) -> List<Text?> {
  var found = List<Text?>()
  for parameter in command_line.parse(text).parameters {
    if parameter.name() != "ro" { found.push(parameter.value()) }
  }

  found.dedup()
  found
}

test "replacing aliases keeps every setting, and leaves an alias only where names disagree" (
  words: List<Word>,
) {
  text = words.map(word => word.spelling()).join(" ")
  after = replaced(text)
  expect values_given(after) == values_given(text)
  expect after.count("ro") == text.count("ro")
  expect after.ends_with("ro") == text.ends_with("ro")  // The same setting has the last word.
  expect replaced(after) == after

  named = words.filter(word => word.name is not :other)
  is_disputed = named.any(a => named.any(b => a.name != b.name and a.value != b.value))
  expect (approval.judge(schema.parse(site), after) is :refused(_)) == is_disputed
  if not is_disputed { expect not after.contains("old") }
  if is_disputed or not text.contains("old") { expect after == text }
}
