// Reads the schema, which has a line for each parameter and each alias. README.md has the format.
import ./command_line
import ./values { Kind, Rule }

pub type Declaration = current(Rule) | alias(replacement: Text)

type MaxBytes = Int where it >= 1

// This is all that an x86 or arm64 kernel reads of its command line.
const default_max_bytes = 2047

pub type Schema {
  declarations: Map<Text, Declaration>,  // by `key_of` their names
  pub readonly allows_init_arguments: Bool,
  pub readonly max_bytes: MaxBytes,  // in a command line
}
  // An alias leads straight to a parameter's current name.
  claim every _, declaration in @declarations {
    if declaration is :alias(name) {
      is_name(name.bytes) and @declarations.get(key_of(name)) is some(:current(_))
    }
  }
  claim every key, _ in @declarations { not key.bytes.has('"') }

// The lines that have been read so far. Here an alias may lead to another alias, or to nothing.
type PartialSchema {
  declarations: Map<Text, Declaration> = Map(),
  allows_init_arguments: Bool = false,
  max_bytes: MaxBytes? = none,
}
  claim every _, declaration in @declarations {
    if declaration is :alias(name) { is_name(name.bytes) }
  }
  claim every key, _ in @declarations { not key.bytes.has('"') }

// Such a name can stand in a command line without changing how the rest of it is read.
pub spec fn is_name(bytes: [u8]) -> Bool {
  bytes.size > 0
    and bytes != "--".bytes
    and every byte in bytes { '!' <= byte <= '~' and byte != '"' and byte != '=' }
}

pub data SchemaError { line_number: Int, message: Text }

type Mistake { message: Text }

// The kernel takes a dash and an underscore in a name to be the same.
pub fn key_of(name: Str) -> Text {
  claim result.bytes == name.bytes.map(byte => if byte == '-' { '_' } else { byte })

  name.replace("-", "_")
}

// An alias's replacement is the newest name, even if it has been renamed more than once.
pub fn Schema.find(self, name: Str) -> read Declaration? { @declarations.get(key_of(name)) }

// Names that set the same thing have the same key, since an old name counts as its replacement.
pub fn Schema.current_key(self, name: Str) -> Text {
  if @find(name) is some(:alias(replacement)) { key_of(replacement) } else { key_of(name) }
}

fn PartialSchema.find(self, name: Str) -> read Declaration? { @declarations.get(key_of(name)) }

pub fn parse(text: Str) -> Schema {
  var partial = PartialSchema {}, aliases = List<(Int, Text)>()
  for index, line in text.lines() {
    invariant every alias in aliases { partial.find(alias.1) is some(:alias(_)) }
    invariant every key, declaration in partial.declarations {
      if declaration is :alias(_) {
        any alias in aliases { key_of(alias.1) == key }
      }
    }

    line_number = index + 1
    name = partial.add_line(line) catch e { fail SchemaError { line_number, message: e.message } }
    if name is some(added) and partial.find(added) is some(:alias(_)) {
      aliases.push((line_number, added))
    }
  }

  for done, (line_number, name) in aliases {
    invariant every alias in aliases { partial.find(alias.1) is some(:alias(_)) }
    invariant every key, declaration in partial.declarations {
      if declaration is :alias(replacement) {
        partial.find(replacement) is some(:current(_))
          or any i in done..aliases.size { key_of(aliases[i].1) == key }
      }
    }

    newest = partial.newest_name(name) catch e {
      fail SchemaError { line_number, message: e.message }
    }

    partial.shorten_chain(name, newest)
  }

  Schema {
    declarations: partial.declarations,
    allows_init_arguments: partial.allows_init_arguments,
    max_bytes: partial.max_bytes else default_max_bytes,
  }
}

// Returns the name that the line declares, if any.
fn PartialSchema.add_line(edit self, line: Str) -> Text? {
  claim every key, declaration in old @declarations { @declarations.get(key) == declaration }
  claim if succeeds {
    every key, _ in @declarations {
      (old @declarations).has(key) or (result is some(name) and key == key_of(name))
    }
  }

  words = words_of(line)
  name = try words.first()
  if name == "--" {
    if words[1..] != ["unchecked"] { fail Mistake { message: "expected `-- unchecked`" } }
    @allows_init_arguments = true
    return none
  }

  if name.strip_prefix("max_bytes=") is some(number) {
    if @max_bytes is not none { fail Mistake { message: "max_bytes is given twice" } }
    if words.size > 1 { fail Mistake { message: "only a comment may follow {name}" } }
    @max_bytes = parse_max_bytes(number)
      else fail Mistake { message: "expected a limit of at least 1, such as max_bytes=4095" }
    return none
  }

  check_name(name)
  if @find(name) is not none { fail Mistake { message: "{name} is declared twice" } }
  @declarations[key_of(name)] = match words[1..] {
    ["alias", replacement] => {
      check_name(replacement)
      :alias(replacement)
    }
    ["optional", ..] => :current(Rule { kind: parse_kind(words[2..]), is_optional: true })
    else => :current(Rule { kind: parse_kind(words[1..]) })
  }

  name
}

// A schema's words are quoted as a command line's are.
fn words_of(line: Str) -> List<Text> {
  parsed = command_line.parse(without_comment(line)) catch e { fail Mistake { message: e.message } }
  parsed.parameters.map(
    word => Text(word.spelling.strip_prefix("\"")?.strip_suffix("\"") else word.spelling)
  )
}

fn without_comment(line: Str) -> Str {
  var is_quoted = false
  for at, byte in line.bytes {
    if byte == '"' { is_quoted = not is_quoted }
    if byte == '#' and not is_quoted and (at == 0 or line[at - 1].is_space()) { return line[..at] }
  }

  line
}

const name_characters = ascii_set_where(c => c is '!'..='~' and c is not '"' | '=')

fn check_name(name: Str) {
  claim if succeeds { is_name(name.bytes) }

  if name.is_empty() or name.skip(0, name_characters) < name.size or key_of(name) == "__" {
    fail Mistake { message: "\"{name}\" can't be a parameter's name" }
  }
}

fn parse_kind(words: [Text]) -> Kind {
  match words {
    ["flag"] => :flag
    ["bool"] => :bool
    ["text"] => :text
    ["int"] => :int(Int.min_value(), Int.max_value())
    ["int", range] => parse_range(range)
      else fail Mistake { message: "expected a range such as 0..7, with the lower end first" }
    ["enum", _, ..] => :choice(copy words[1..])
    else => fail Mistake {
      message: "expected flag, bool, text, int, int LOW..HIGH, enum VALUE... or alias NAME",
    }
  }
}

fn parse_range(range: Str) -> Kind? {
  (first, last) = range.cut_text("..")
  low = try values.read_number(first)
  high = try values.read_number(try last)
  if low <= high { :int(low, high) } else { none }
}

fn parse_max_bytes(number: Str) -> MaxBytes? { MaxBytes.of(try values.read_number(number)) }

fn PartialSchema.newest_name(self, alias: Str) -> Text {
  claim if succeeds { @find(result) is some(:current(_)) }
  claim if succeeds { result == alias or is_name(result.bytes) }

  var name: Text = alias

  // A chain with more aliases than there are names has come back on itself.
  for _ in 0..=@declarations.size {
    declaration = @find(name) else fail Mistake { message: "{name} isn't declared" }
    :alias(replacement) = declaration else return name
    name = replacement
  }

  fail Mistake { message: "the aliases from {alias} go round in a circle" }
}

// Points every alias from this one on straight at `newest`, so that no chain is followed twice.
fn PartialSchema.shorten_chain(edit self, alias: Str, newest: Str) {
  proved require is_name(newest.bytes)

  claim if (old self).find(alias) is some(:alias(_)) { @find(alias) == some(:alias(newest)) }
  claim every key: Text {
    @declarations.get(key) == (old @declarations).get(key)
      or ((old @declarations).get(key) is some(:alias(_))
        and @declarations.get(key) == some(:alias(newest)))
  }

  var name: Text = alias
  while @find(name) is some(:alias(next)) {
    invariant name == alias or @find(alias) == some(:alias(newest))

    replacement = copy next
    @declarations[key_of(name)] = :alias(newest)
    name = replacement
  }
}
