// Ending rules, their groups and the entries that carry them: what a spelling checker is given.

// What the end of a word has to look like: `ending`, with one of `letters` just before it. With no
// letters, anything or nothing may come before it.
pub data Condition { letters: Text = "", ending: Text = "" }

pub fn Condition.matches(self, word: Str) -> Bool {
  // It goes by whole characters, and not by bytes.
  claim result
    == (word.strip_suffix(@ending) is some(before)
      and (@letters.is_empty()
        or (utf8_chars(before).last() is some(letter) and utf8_chars(@letters).has(letter))))

  var rest = word.strip_suffix(@ending) else return false
  if @letters.is_empty() { return true }

  last = rest.next_back() else return false
  proof utf8_chars_cut(word[..word.size - @ending.size], rest.size)
  @letters.chars.has(last)
}

pub data Rule { strip: Text, add: Text, condition: Condition = Condition {} }

// Returns the form that the rule makes of `word`, if it applies. As in Hunspell, a rule never
// strips a whole word.
pub fn Rule.apply(self, word: Str) -> Text? {
  claim (result is not none)
    == (@condition.matches(word) and @strip.size < word.size and word.ends_with(@strip))
  claim if result is some(form) {
    form.bytes == word.bytes[..word.size - @strip.size] + @add.bytes
  }

  root = word.strip_suffix(@strip) else return none
  if root.is_empty() or not @condition.matches(word) { return none }

  root + @add
}

// A group may have many thousands of rules, so their positions are listed by the ending that each
// one's condition asks for.
pub type Group { pub readonly rules: List<Rule>, by_ending: Map<Text, List<Size>> }
  claim every at, rule in @rules {
    @by_ending.get(rule.condition.ending) is some(listed) and listed.has(at)
  }

pub fn Group.new(take rules: List<Rule>) -> Group {
  claim result.rules == old rules

  var by_ending = Map<Text, List<Size>>()
  for at, rule in rules { by_ending.get_or_insert(rule.condition.ending, []).push(at) }

  Group { rules, by_ending }
}

// A word of the dictionary, with the positions of its groups. It's whole if it has none.
pub data Entry { word: Text, groups: List<Size> = [] }

pub data Dictionary { groups: List<Group>, entries: List<Entry> }

pub spec fn Group.makes(self, word: Str, form: Text) -> Bool {
  any rule in @rules { rule.apply(word) == form }
}

pub spec fn Entry.spells(self, groups: [Group], spelling: Text) -> Bool {
  @word == spelling or any at in @groups { at < groups.size and groups[at].makes(@word, spelling) }
}

// What a dictionary means: it spells each entry's word, and each form that its groups make of it.
pub spec fn Dictionary.spells(self, spelling: Text) -> Bool {
  any entry in @entries { entry.spells(@groups, spelling) }
}

pub fn Group.forms(self, word: Str) -> List<Text> {
  claim every form: Text { result.has(form) == @makes(word, form) }

  var forms = List<Text>()
  for start in 0..word.size + 1 {
    invariant every rule in @rules {
      if rule.apply(word) is some(form) and word.size - rule.condition.ending.size < start {
        forms.has(form)
      }
    }

    if word.is_boundary(start) and @by_ending.get(word[start..]) is some(listed) {
      forms.append(listed.filter_map(at => @rules[at].apply(word)))
    }
  }

  forms
}

pub fn Entry.spellings(self, groups: [Group]) -> List<Text> {
  claim every spelling: Text { result.has(spelling) == @spells(groups, spelling) }

  var spellings: List<Text> = [@word]
  for at in @groups { spellings.append(groups[at].forms(@word)) }

  spellings
}

pub fn Dictionary.expand(self) -> Set<Text> {
  claim every spelling: Text { result.has(spelling) == @spells(spelling) }

  var spellings = Set<Text>()
  for done, entry in @entries {
    invariant every spelling: Text {
      spellings.has(spelling) == any seen in @entries[..done] { seen.spells(@groups, spelling) }
    }

    spellings.extend(entry.spellings(@groups))
  }

  spellings
}
