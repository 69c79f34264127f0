// Reads back the part of Hunspell's format that we write. It refuses the rest, such as compounds,
// because skipping a line would give the wrong spellings.
import ./affixes { Condition, Dictionary, Entry, Group, Kind, Rule, Side }
import ./hunspell { Files, Naming }

pub table Problem | message: Str {
  bad_heading     | "expected SET UTF-8"
  bad_group       | "expected the next group, as SFX or PFX, its letter (or number, after FLAG num), Y or N, and a count"
  out_of_letters  | "expected nothing after the group z, since there are no more letters"
  bad_rule        | "expected a rule of this group, as its SFX or PFX, and then NAME STRIP ADD CONDITION"
  missing_rules   | "the file ends before this group's last rule"
  bad_count       | "expected the number of entries that follow"
  bad_word        | "expected a word, with no grammatical notes"
  unknown_group   | "the entry names a group that the rules don't have"
}

pub type File = aff | dic
pub data Unreadable { file: File, line_number: Int, problem: Problem }

fn read_affix(field: Str) -> Str {
  if field == "0" { "" } else { field }
}

fn read_condition(field: Str, side: Side) -> Condition? {
  if field == "." { return Condition {} }

  var condition = Condition { text: field }
  if field.cut('[') is (before, some(rest)) {
    (letters, some(after)) = rest.cut(']') else return none
    (text, further_in) = if side is :prefix { (before, after) } else { (after, before) }
    if letters.is_empty() or not further_in.is_empty() { return none }
    condition = Condition { letters, text }
  }

  if not (condition.letters + condition.text).chars.all(hunspell.is_literal) { return none }

  condition
}

fn read_rule(line: Str, flag: Str, side: Side) -> Rule? {
  fields = line.split(' ').list()
  [keyword, name, strip, add, condition] = fields else return none
  if keyword != hunspell.keyword(side) or name != flag { return none }
  if fields.has("") or line.has_controls() { return none }

  rule = Rule {
    strip: read_affix(strip),
    add: read_affix(add),
    condition: try read_condition(condition, side),
  }

  if hunspell.can_write_change(rule.strip, rule.add) { rule } else { none }
}

// Returns the group's kind, and how many rules it has.
fn read_group_heading(line: Str, flag: Str) -> (Kind, Int)? {
  [keyword, name, mark, count] = line.split(' ').list() else return none
  if name != flag or mark is not "Y" | "N" { return none }

  side = try Side.all.first_where(side => hunspell.keyword(side) == keyword)
  (Kind { side, combines: mark == "Y" }, try count.parse_digits(10))
}

fn in_aff(index: Int, problem: Problem) -> Unreadable {
  Unreadable { file: :aff, line_number: index + 1, problem }
}

// Returns how the groups are named, and how many lines the file's heading has.
fn read_heading(lines: [Str]) -> (Naming, Int) {
  match lines {
    ["SET UTF-8", "FLAG num", ..] => (:numbers, 2)
    ["SET UTF-8", ..] => (:letters, 1)
    else => fail in_aff(0, :bad_heading)
  }
}

fn read_groups(aff: Str) -> (List<Group>, Naming) {
  lines = aff.lines()
  (naming, heading_size) = read_heading(lines)

  var groups = List<Group>(), at = heading_size
  while at < lines.size {
    if not lines[at].is_empty() {
      flag = naming.flag(groups.size) else fail in_aff(at, :out_of_letters)
      (kind, count) = read_group_heading(lines[at], flag) else fail in_aff(at, :bad_group)
      if count >= lines.size - at { fail in_aff(at, :missing_rules) }

      var rules = List<Rule>()
      for _ in 0..count {
        at += 1
        rules.push(read_rule(lines[at], flag, kind.side) else fail in_aff(at, :bad_rule))
      }

      groups.push(Group(rules, kind))
    }

    at += 1
  }

  (groups, naming)
}

// Reads what follows an entry's slash, and returns the positions of its groups.
fn read_flags(field: Str, group_count: Int, naming: Naming) -> List<Size>? {
  if field.is_empty() { return none }

  var groups = List<Size>()
  match naming {
    :numbers => for digits in field.split(',') {
      groups.push(try Size.of(try digits.parse_digits(10) - 1))
    }
    :letters => for letter in field.bytes { groups.push(try hunspell.alphabet.bytes.find(letter)) }
  }

  if groups.all(at => at < group_count) { groups } else { none }
}

fn read_entry(line: Str, group_count: Int, naming: Naming) -> Entry {
  slash = line.bytes.find_last('/') else line.size
  has_groups = slash < line.size and not line[..slash].ends_with("\\")
  escaped = if has_groups { line[..slash] } else { line }
  word = escaped.replace("\\/", "/")
  if not hunspell.can_list(word) or escaped.count("/") != escaped.count("\\/") {
    fail Problem.bad_word
  }

  if not has_groups { return Entry { word } }

  groups = read_flags(line[slash + 1..], group_count, naming) else fail Problem.unknown_group
  Entry { word, groups }
}

fn read_entries(dic: Str, group_count: Int, naming: Naming) -> List<Entry> {
  lines = dic.lines()
  if lines.is_empty() or lines[0] != "{lines.size - 1}" {
    fail Unreadable { file: :dic, line_number: 1, problem: :bad_count }
  }

  var entries = List<Entry>()
  for at in 1..lines.size {
    entry = read_entry(lines[at], group_count, naming) catch problem {
      fail Unreadable { file: :dic, line_number: at + 1, problem }
    }

    entries.push(entry)
  }

  entries
}

pub fn read(files: Files) -> Dictionary {
  (groups, naming) = read_groups(files.aff)
  entries = read_entries(files.dic, groups.size, naming)
  Dictionary { groups, entries }
}
