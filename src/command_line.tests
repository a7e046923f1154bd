fn read_back(text: Str) -> List<Text> {
  parse(text).parameters.map(parameter => shown(parameter.name(), parameter.value()))
}

fn shown(name: Str, value: Str?) -> Text {
  if value is some(text) { "{name}<{text}>" } else { "{name}" }
}

test "bare, valued and quoted parameters" {
  expect read_back("").is_empty() and read_back(" \t ").is_empty()
  expect read_back(" ro\troot=UUID=1  empty= ") == ["ro", "root<UUID=1>", "empty<>"]
  expect read_back(`a="b c" "d=e f" "g" h=""`) == ["a<b c>", "d<e f>", "g", "h<>"]
  expect read_back(`setenv=A="b c"`) == [`setenv<A="b c">`]
  expect read_back(`label=é name="à"`) == ["label<é>", "name<à>"]
}

test "what the kernel could misread is refused" {
  expect parse(`a="b c`) fails :unclosed_quote
  expect parse(each("a\nb", "a=\"b\rc\"", "a\u{0}", "\u{1b}[2J", "\u{7f}")) fails :control_character
  expect parse("label=àinit=/bin/sh") fails :hidden_blank
}

test "the kernel's parameters end at the first --" {
  expect parse(each("a b", "a b --", `a b "--" c`, "a --=1 -- c -- d")).kernel_count() == 2
}

test "a word that only looks like -- doesn't hide what follows it" {
  word = each("-", "---", "__", "--=", `"--="`, `--""`, `""--""`, `"-- "`, "a=--")
  expect parse("{word} b").kernel_count() == 2
}

table Piece | text: Str {
  letter    | "a"
  accented  | "é"
  equals    | "="
  quote     | "\""
  space     | " "
  tab       | "\t"
}

// Reads a line a byte at a time, in the way that the kernel's next_arg does.
fn read_like_the_kernel(text: Str) -> List<Text> {
  var found = List<Text>(), at = 0
  while at < text.size {
    if text[at] is ' ' | '\t' {
      at += 1
      continue
    }

    var drops_last_quote = text[at] == '"', is_quoted = text[at] == '"', equals: Int? = none
    if is_quoted { at += 1 }
    start = at
    while at < text.size and (is_quoted or text[at] is not ' ' | '\t') {
      if text[at] == '=' and equals is none { equals = at }
      if text[at] == '"' { is_quoted = not is_quoted }
      at += 1
    }

    var value_start = (equals else at) + 1
    if value_start < at and text[value_start] == '"' {
      value_start += 1
      drops_last_quote = true
    }

    end = if drops_last_quote and text[at - 1] == '"' { at - 1 } else { at }
    found.push(
      if equals is some(name_end) {
        shown(text[start..name_end], text[min(value_start, end)..end])
      } else {
        shown(text[start..end], none)
      }
    )
  }

  found
}

test "a line with closed quotes is read as the kernel reads it, and prints the same" (
  pieces: List<Piece>,
) {
  var text = pieces.map(piece => piece.text).join("")
  if text.count("\"") % 2 == 1 {
    expect parse(text) fails :unclosed_quote
    text.add("\"")
  }

  expect read_back(text) == read_like_the_kernel(text)
  expect parse(text).print() == text
}
