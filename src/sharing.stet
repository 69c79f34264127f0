// Lets several bundles share one group, where conditions can tell their words apart. So one group
// can add "s" to "day", and turn the "y" of "city" into "ies".
//
// A word's *tail* is the most that a condition may look at: the ending that its bundle strips, and
// a few letters before that. Words of different bundles can share a group if neither one's tail
// ends with the other's.
//
// Prefixes work in the same way, as the endings of words that are written backward.
import ./affixes { Condition, Group, Kind, Rule, Side }
import ./changes { Change }
import ./hunspell

// This keeps conditions simple. With more, they'd begin to spell out single words.
const context_letters = 2

// A bundle's words all have each thing that it strips, and so have the longest of them.
pub fn longest_strip(changes: [Change]) -> Text {
  longest = changes.max_by(change => change.strip.size) else panic("a bundle has a change")
  longest.strip
}

// Puts this side of the text last. Doing so twice gives the text back.
fn turn(text: Str, side: Side) -> Text {
  if side is :ending { return text }

  var rest = text, turned = ""
  while rest.next_back() is some(letter) { turned.push_char(letter) }
  turned
}

pub fn tail_of(word: Str, strip: Str, side: Side) -> Text {
  match side {
    :prefix => last_letters(turn(word, side), turn(strip, side))
    :ending => last_letters(word, strip)
  }
}

fn last_letters(word: Str, ending: Str) -> Text {
  var rest = word.strip_suffix(ending) else panic("a bundle's words have its ending")
  var start = rest.size
  for _ in 0..context_letters {
    letter = rest.next_back() else break
    if not hunspell.is_literal(letter) { break }
    start = rest.size
  }

  word[start..]
}

// Returns each way that the text ends, from "" to all of it.
pub fn suffixes(text: Str) -> List<Str> {
  var found = List<Str>()
  for at in reverse 0..=text.size {
    if text.is_boundary(at) { found.push(text[at..]) }
  }

  found
}

pub trait HasRoom { has_room_for(self, tail: Str) -> Bool }

// Which of a group's bundles have a tail with some suffix.
type Owner = one(Size) | several

// The tails in one group. They alone decide what it still has room for.
pub type Tails {
  whole: Set<Text> = Set(),
  owners: Map<Text, Owner> = Map(),  // For each suffix of each tail.
}

pub fn Tails.new() -> Tails { Tails {} }

pub Tails is HasRoom {
  fn has_room_for(self, tail: Str) -> Bool {
    not @owners.has(tail)
      and not any at in 0..=tail.size { tail.is_boundary(at) and @whole.has(tail[at..]) }
  }
}

// `bundle` is any number that tells these tails' bundle from the group's others.
pub fn Tails.add(edit self, bundle: Size, tails: [Text]) {
  require tails.all(tail => @has_room_for(tail))

  added = Owner.one(bundle)
  for tail in tails {
    @whole.add(tail)
    for suffix in suffixes(tail) {
      edit owner = @owners.get_or_insert(suffix, added)
      if owner != added { owner = :several }
    }
  }
}

fn Tails.has_one_owner(self, suffix: Str) -> Bool { @owners[suffix] is :one(_) }

// What one bundle has in a group.
data Part { changes: List<Change>, tails: List<Text> }

pub type SharedGroup { parts: List<Part> = [], tails: Tails = Tails {} }

pub fn SharedGroup.new() -> SharedGroup { SharedGroup {} }

pub SharedGroup is HasRoom {
  fn has_room_for(self, tail: Str) -> Bool { @tails.has_room_for(tail) }
}

pub fn SharedGroup.add(edit self, changes: [Change], tails: [Text]) {
  @tails.add(@parts.size, tails)
  @parts.push(Part { changes, tails })
}

// Hunspell has no ranges, but other checkers would take a dash between two letters for one.
fn letter_list(letters: Set<Char>) -> Text {
  letters.keys().sorted_by(letter => (letter == '-', letter)).map(letter => "{letter}").join("")
}

// Returns the shortest conditions that match all of a part's words, and no other word of the group.
fn SharedGroup.conditions(self, part: Part, side: Side) -> List<Condition> {
  strip = longest_strip(part.changes)
  if @tails.has_one_owner(turn(strip, side)) { return [Condition { text: strip }] }

  var letters_before = Map<Text, Set<Char>>()
  for tail in part.tails {
    var rest = suffixes(tail).first_where(suffix => @tails.has_one_owner(suffix))
      else panic("no other part's tail ends with this one")
    letter = rest.next_char() else panic("it's longer than the shared ending")
    letters_before.get_or_insert(rest, Set()).add(letter)
  }

  conditions = letters_before.map((rest, letters) => {
    listed = letter_list(letters)
    if letters.size == 1 {
      Condition { text: turn(listed + rest, side) }
    } else {
      Condition { letters: listed, text: turn(rest, side) }
    }
  })

  conditions.sorted_by(condition => (condition.text[..], condition.letters[..]))
}

pub fn SharedGroup.finish(self, kind: Kind) -> Group {
  var rules = List<Rule>()
  for part in @parts {
    for condition in @conditions(part, kind.side) {
      for change in part.changes {
        rules.push(Rule { strip: change.strip, add: change.add, condition })
      }
    }
  }

  Group(rules, kind)
}
