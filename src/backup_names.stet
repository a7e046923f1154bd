// Names the backups, and tells from a name whose backup it is.

// The command that saves a backup. Each numbers its own, so `undo` never takes one that it made.
pub table Maker | suffix: Str {
  rewrite       | ".bak"
  undo          | ".undo.bak"
}

// `next` counts on from any number that fits in a u64.
const highest_number = i128(u64.max_value()) + 1

// The newest backup has the highest number, even if older ones have been deleted.
pub fn next(entry_name: Str, maker: Maker, taken: [Text]) -> Text {
  prefix = "{entry_name}."
  suffix = maker.suffix
  numbers = taken.filter_map(name => name.strip_prefix(prefix)?.strip_suffix(suffix)?.to_u64())
  "{entry_name}.{i128(numbers.max() else 0) + 1}{suffix}"
}

pub data BackupName { entry_name: Text, number: i128 }

// Returns none unless `next` could have given this name for `maker`.
pub fn parse(name: Str, maker: Maker) -> BackupName? {
  (entry_name, some(digits)) = (try name.strip_suffix(maker.suffix)).cut_last('.') else return none
  number = i128.parse(digits) catch _ { return none }
  if number.text() != digits or not (1 <= number <= highest_number) { return none }
  BackupName { entry_name, number }
}

// For each entry's file name, the name of its highest-numbered backup that `rewrite` made.
pub fn last_rewrites(names: [Text]) -> Map<Text, Text> {
  var last = Map<Text, Text>(), numbers = Map<Text, i128>()
  for name in names {
    backup = parse(name, :rewrite) else continue
    if numbers.get(backup.entry_name) is some(highest) and highest >= backup.number { continue }
    numbers[backup.entry_name] = backup.number
    last[backup.entry_name] = name
  }

  last
}
