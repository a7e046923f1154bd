const site = """
  quiet flag
  console text
  log_level int 0..7
  iommu enum on off
  verbosity alias log_level
  """

fn messages(text: Str, schema_text: Str = site) -> List<Text> {
  judge(schema.parse(schema_text), text).problems().map(problem => problem.message())
}

test "a line that the schema allows is approved, however it's quoted" {
  text = each("", `"quiet" log-level="7"  "iommu=on"`, "console=tty0 console=ttyS0,115200")
  expect judge(schema.parse(site), text) == :approved(Approved { text })
}

test "every problem is reported, in order" {
  expect messages("quite quiet=1 log_level=8 log_level=7 iommu verbosity=1") == [
    `"quite" isn't in the schema`,
    "quiet=1 isn't allowed: quiet takes no value",
    "log_level=8 isn't allowed: log_level takes an integer from 0 to 7, with no leading zero",
    `iommu isn't allowed: iommu takes one of "on", "off"`,
    "verbosity is an old name for log_level",
  ]
}

test "quotes can't smuggle a name or a value past the schema" {
  expect messages(each(`io"mm"u=on`, `"iommu"=on`, `iommu=o"n"`, `iommu="on"x`, `"quiet x"`)).size
    == 1
  expect messages(`console="tty0 log_level=9`) == ["a quote is never closed"]
}

test "what follows -- is refused unless the schema lets it through" {
  text = "quiet -- single verbosity=99"
  expect messages(text) == ["the schema doesn't allow arguments for init, after --"]
  expect messages(text, "{site}\n-- unchecked").is_empty()
  expect messages("quite -- single", "{site}\n-- unchecked").size == 1
}

test "a stand-in for lost bytes is refused, wherever it is" {
  expect messages(each("console=caf\u{fffd}", "quiet -- \u{fffd}"), "{site}\n-- unchecked")
    == ["the line has U+FFFD, which replaces text that wasn't saved as UTF-8"]
}

fn not_ascii(code: Str) -> Text { "{code} is outside quotes, where only ASCII is allowed" }

test "only the first character that isn't ASCII outside quotes is named" {
  (text, code) = each(
    ("console=LABEL=café", "U+00E9"),
    ("console=\u{80}", "U+0080"),
    ("console=\"é\"ü console=\u{2003}", "U+00FC"),
    ("console=\u{201c}a\u{201d}", "U+201C"),
    ("console=\u{1f600}", "U+1F600"),
    ("quiet -- \"é\" \u{10ffff}", "U+10FFFF"),
  )

  expect messages(text, "{site}\n-- unchecked") == [not_ascii(code)]
}

test "quotes allow more than ASCII, and a schema's values need none" {
  text = "console=\"LABEL=café\" site=\"Zürich\" \"console=a\u{2003}b\" -- \"é\""
  schema_text = "{site}\nsite enum Zürich Bern\n-- unchecked"
  expect messages(text, schema_text).is_empty()
  expect messages("site=Zürich", schema_text) == [not_ascii("U+00FC")]
}

test "U+FFFD doesn't hide another character, and a line that can't be parsed has one problem" {
  expect messages("console=\u{fffd}\u{fffd}é")[1..] == [not_ascii("U+00E9")]
  expect messages("console=é \"") == ["a quote is never closed"]
  expect messages("console=é\u{a0}") == [command_line.SyntaxError.hidden_blank.message]
}

table Mark | text: Str   | code: Str {
  letter   | "a"         | ""
  space    | " "         | ""
  lost     | "\u{fffd}"  | ""
  accented | "é"         | "U+00E9"
  em_space | "\u{2003}"  | "U+2003"
  object   | "\u{fffc}"  | "U+FFFC"
  emoji    | "\u{1f600}" | "U+1F600"
}

data Run { marks: List<Mark>, is_quoted: Bool }

test "the character that's named is the first that was put outside quotes" (runs: List<Run>) {
  var text = "", codes = List<Text>()
  for run in runs {
    quote = if run.is_quoted { "\"" } else { "" }
    text.add("{quote}{run.marks.map(mark => mark.text).join("")}{quote}")
    for mark in run.marks {
      if not run.is_quoted and mark.code != "" { codes.push(mark.code) }
    }
  }

  expect messages(text).filter(message => message.contains("ASCII"))
    == codes.first_items(1).map(code => not_ascii(code))
}
