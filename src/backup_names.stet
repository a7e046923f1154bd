// Names the backups, and tells from a name whose backup it is.

// The command that saves a backup. Each numbers its own, so `undo` never takes one that it made.
pub table Maker | suffix: Str {
  rewrite       | ".bak"
  undo          | ".undo.bak"
}

// `next` counts on from any number that fits in a u64.
const highest_number = i128(u64.max_value()) + 1

// The newest backup has the highest number, even if older ones have been deleted. Unlike `parse`,
// this counts a name such as a.07.bak, so that a new backup comes after all that look like one.
pub fn next(entry_name: Str, maker: Maker, taken: [Text]) -> Text {
  prefix = "{entry_name}."
  suffix = maker.suffix
  numbers = taken.filter_map(name => name.strip_prefix(prefix)?.strip_suffix(suffix)?.to_u64())
  "{entry_name}.{i128(numbers.max() else 0) + 1}{suffix}"
}

pub data BackupName { entry_name: Text, number: i128 }

// Returns none unless `next` could have given this name for `maker`. So it passes over a.07.bak,
// which `next` counts on from: no command saved that file, so `undo` mustn't take its line.
pub fn parse(name: Str, maker: Maker) -> BackupName? {
  claim if result is some(backup) {
    name == backup.entry_name + "." + backup.number.text() + maker.suffix
  }

  (entry_name, some(digits)) = (try name.strip_suffix(maker.suffix)).cut_last('.') else return none
  number = i128.parse(digits) catch _ { return none }
  if number.text() != digits or not (1 <= number <= highest_number) { return none }
  BackupName { entry_name, number }
}

// Whether either command could have given a backup this name.
pub fn is_backup_name(name: Str) -> Bool { Maker.all.any(maker => parse(name, maker) is not none) }

// For each entry's file name, the name of its highest-numbered backup that `rewrite` made.
pub fn last_rewrites(names: [Text]) -> Map<Text, Text> {
  // It's one of these names, and never another entry's.
  claim every entry_name, name in result {
    names.has(name) and parse(name, :rewrite) is some(chosen) and chosen.entry_name == entry_name
  }

  // No backup is overlooked, or has a higher number than the one that's chosen for its entry.
  claim every name in names {
    if parse(name, :rewrite) is some(other) {
      result.get(other.entry_name) is some(last)
        and parse(last, :rewrite) is some(chosen)
        and chosen.number >= other.number
    }
  }

  var last = Map<Text, Text>(), numbers = Map<Text, i128>()
  for at, name in names {
    invariant every entry_name: Text { last.has(entry_name) == numbers.has(entry_name) }
    invariant every entry_name, chosen in last {
      names.has(chosen)
        and parse(chosen, :rewrite) is some(backup)
        and backup.entry_name == entry_name
        and numbers.get(entry_name) == backup.number
    }

    invariant every seen in names[..at] {
      if parse(seen, :rewrite) is some(backup) {
        numbers.get(backup.entry_name) is some(highest) and highest >= backup.number
      }
    }

    backup = parse(name, :rewrite) else continue
    if numbers.get(backup.entry_name) is some(highest) and highest >= backup.number { continue }
    numbers[backup.entry_name] = backup.number
    last[backup.entry_name] = name
  }

  last
}
