// Hunspell's two files: what they can hold, and how to write a dictionary as them.
import ./affixes { Condition, Dictionary, Entry, Rule, Side }

// Hunspell numbers its flags from 1 to 65,000.
pub const max_groups = 65_000

// Without the line FLAG num, a flag is one letter.
pub const alphabet = "ABCDEFGHIJKLMNOPQRSTUVWXYZabcdefghijklmnopqrstuvwxyz"

// How the groups are named, and what comes between an entry's names. Hunspell calls them flags.
pub table Naming | max_groups: Size | separator: Str | heading: Str {
  numbers        | max_groups       | ","            | "SET UTF-8\nFLAG num\n"
  letters        | alphabet.size    | ""             | "SET UTF-8\n"
}

// Returns the flag of the group at this position, or none if the letters have run out.
pub fn Naming.flag(self, at: Size) -> Text? {
  // Every group within the limit has a flag.
  claim if at < @max_groups { result is not none }

  // The letters go from A to Z and then from a to z, so no two groups have the same one.
  claim if self is :letters and result is some(flag) {
    at < 52
      and flag.size == 1
      and Int(flag[0]) == if at < 26 { Int('A') + at } else { Int('a') + at - 26 }
  }

  match self {
    :numbers => "{at + 1}"
    :letters => "{Char(try alphabet.get(at))}"
  }
}

pub data Files { aff: Text, dic: Text }

// Whether a line of the .dic file can spell this word. Hunspell takes a space, two bytes and a
// colon, as in "a po:noun", for the start of a grammatical note, and has no way to escape that.
// A slash is written as two bytes.
pub fn can_list(word: Str) -> Bool {
  starts_note = word.contains(" /:")
    or any at in 3..word.size { word[at] == ':' and word[at - 3] == ' ' }
  not word.is_empty() and word.trim() == word and not word.has_controls() and not starts_note
}

// A last backslash would escape the slash that comes before a word's groups.
pub fn can_carry_groups(word: Str) -> Bool { not word.ends_with("\\") }

// Whether a character stands for itself in a condition, outside brackets.
pub fn is_literal(letter: Char) -> Bool { letter is not '[' | ']' | '.' | '^' | '\\' | '/' | ' ' }

// Whether a line of the .aff file can spell this change. There a space ends a field, a slash
// begins a list of flags, and 0 means nothing. What's stripped is also part of the condition.
pub fn can_write_change(strip: Str, add: Str) -> Bool {
  strip != "0"
    and add != "0"
    and strip.chars.all(is_literal)
    and not add.has(' ')
    and not add.has('/')
}

pub table keyword(side: Side) -> Str {
  :prefix => "PFX"
  :ending => "SFX"
}

fn affix_field(affix: Str) -> Str {
  if affix.is_empty() { "0" } else { affix }
}

fn condition_field(condition: Condition, side: Side) -> Text {
  if condition == Condition {} { return "." }

  brackets = if condition.letters.is_empty() { "" } else { "[{condition.letters}]" }
  match side {
    :prefix => condition.text + brackets
    :ending => brackets + condition.text
  }
}

fn rule_line(flag: Str, rule: Rule, side: Side) -> Text {
  (strip, add) = (affix_field(rule.strip), affix_field(rule.add))
  "{keyword(side)} {flag} {strip} {add} {condition_field(rule.condition, side)}\n"
}

fn entry_line(entry: Entry, flags: [Text], separator: Str) -> Text {
  var line = entry.word.replace("/", "\\/")
  for at, group in entry.groups {
    line.add("{if at == 0 { "/" } else { separator }}{flags[group]}")
  }

  line + "\n"
}

pub fn write(dictionary: Dictionary, naming: Naming = :numbers) -> Files {
  proved require dictionary.groups.size <= naming.max_groups

  flags = List.filled_by(
    dictionary.groups.size,
    at => naming.flag(at) else panic("each group has a name"),
  )

  var aff = "{naming.heading}"
  for at, group in dictionary.groups {
    (side, mark) = (group.kind.side, if group.kind.combines { "Y" } else { "N" })
    aff.add("\n{keyword(side)} {flags[at]} {mark} {group.rules.size}\n")
    for rule in group.rules { aff.add(rule_line(flags[at], rule, side)) }
  }

  var dic = "{dictionary.entries.size}\n"
  for entry in dictionary.entries { dic.add(entry_line(entry, flags, naming.separator)) }

  Files { aff, dic }
}
