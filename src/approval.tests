const site = """
  quiet flag
  console text
  log_level int 0..7
  iommu enum on off
  verbosity alias log_level
  """

fn messages(text: Str, schema_text: Str = site) -> List<Text> {
  judge(schema.parse(schema_text), text).problems().map(problem => problem.message())
}

test "a line that the schema allows is approved, however it's quoted" {
  text = each("", `"quiet" log-level="7"  "iommu=on"`, "console=tty0 console=ttyS0,115200")
  expect judge(schema.parse(site), text) == :approved(Approved { text })
}

test "every problem is reported, in order" {
  expect messages("quite quiet=1 log_level=8 log_level=7 iommu verbosity=1") == [
    `"quite" isn't in the schema`,
    "quiet=1 isn't allowed: quiet takes no value",
    "log_level=8 isn't allowed: log_level takes an integer from 0 to 7, with no leading zero",
    `iommu isn't allowed: iommu takes one of "on", "off"`,
    "verbosity is an old name for log_level",
  ]
}

test "quotes can't smuggle a name or a value past the schema" {
  expect messages(each(`io"mm"u=on`, `"iommu"=on`, `iommu=o"n"`, `iommu="on"x`, `"quiet x"`)).size
    == 1
  expect messages(`console="tty0 log_level=9`) == ["a quote is never closed"]
}

test "what follows -- is refused unless the schema lets it through" {
  text = "quiet -- single verbosity=99"
  expect messages(text) == ["the schema doesn't allow arguments for init, after --"]
  expect messages(text, "{site}\n-- unchecked").is_empty()
  expect messages("quite -- single", "{site}\n-- unchecked").size == 1
}

test "a stand-in for lost bytes is refused, wherever it is" {
  expect messages(each("console=caf\u{fffd}", "quiet -- \u{fffd}"), "{site}\n-- unchecked")
    == ["the line has U+FFFD, which replaces text that wasn't saved as UTF-8"]
}
