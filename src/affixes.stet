// Rules, their groups and the entries that carry them: what a spelling checker is given.

// The end of a word that a rule changes.
pub type Side = prefix | ending

// What that end of a word has to look like: `text`, with one of `letters` just further in. With no
// letters, anything or nothing may be there.
pub data Condition { letters: Text = "", text: Text = "" }

fn Condition.matches_ending(self, word: Str) -> Bool {
  // It goes by whole characters, and not by bytes.
  claim result
    == (word.strip_suffix(@text) is some(before)
      and (@letters.is_empty()
        or (utf8_chars(before).last() is some(letter) and utf8_chars(@letters).has(letter))))

  var rest = word.strip_suffix(@text) else return false
  if @letters.is_empty() { return true }

  last = rest.next_back() else return false
  proof utf8_chars_cut(word[..word.size - @text.size], rest.size)
  @letters.chars.has(last)
}

fn Condition.matches_beginning(self, word: Str) -> Bool {
  claim result
    == (word.strip_prefix(@text) is some(after)
      and (@letters.is_empty()
        or (utf8_chars(after).first() is some(letter) and utf8_chars(@letters).has(letter))))

  var rest = word.strip_prefix(@text) else return false
  if @letters.is_empty() { return true }

  first = rest.next_char() else return false
  @letters.chars.has(first)
}

pub data Rule { strip: Text, add: Text, condition: Condition = Condition {} }

// Returns the form that the rule makes of `word`, if it applies. As in Hunspell, a rule never
// strips a whole word.
pub fn Rule.apply(self, word: Str, side: Side) -> Text? {
  claim (result is not none) == match side {
    :prefix =>
      @condition.matches_beginning(word) and @strip.size < word.size and word.starts_with(@strip)
    :ending =>
      @condition.matches_ending(word) and @strip.size < word.size and word.ends_with(@strip)
  }

  claim if result is some(form) {
    form.bytes == match side {
      :prefix => @add.bytes + word.bytes[@strip.size..]
      :ending => word.bytes[..word.size - @strip.size] + @add.bytes
    }
  }

  match side {
    :prefix => {
      root = try word.strip_prefix(@strip)
      if root.is_empty() or not @condition.matches_beginning(word) { none } else { @add + root }
    }
    :ending => {
      root = try word.strip_suffix(@strip)
      if root.is_empty() or not @condition.matches_ending(word) { none } else { root + @add }
    }
  }
}

// Hunspell marks a group that combines with a Y, and any other with an N.
pub data Kind { side: Side = :ending, combines: Bool = false }

pub const combining_prefixes = Kind { side: :prefix, combines: true }
pub const combining_endings = Kind { side: :ending, combines: true }

// A group may have many thousands of rules, so their positions are listed by the text that each
// one's condition asks for.
pub type Group {
  pub readonly kind: Kind,
  pub readonly rules: List<Rule>,
  by_text: Map<Text, List<Size>>,
}
  claim every at, rule in @rules {
    @by_text.get(rule.condition.text) is some(listed) and listed.has(at)
  }

pub fn Group.new(take rules: List<Rule>, kind: Kind = Kind {}) -> Group {
  claim result.rules == old rules and result.kind == kind

  var by_text = Map<Text, List<Size>>()
  for at, rule in rules { by_text.get_or_insert(rule.condition.text, []).push(at) }

  Group { kind, rules, by_text }
}

// A word of the dictionary, with the positions of its groups. It's whole if it has none.
pub data Entry { word: Text, groups: List<Size> = [] }

pub data Dictionary { groups: List<Group>, entries: List<Entry> }

pub fn Dictionary.rule_count(self) -> Int { @groups.sum(group => group.rules.size) }

pub spec fn Group.makes(self, word: Str, form: Text) -> Bool {
  any rule in @rules { rule.apply(word, @kind.side) == form }
}

// Whether one of the entry's groups of this kind makes `form` of `word`.
pub spec fn Entry.makes(self, groups: [Group], kind: Kind, word: Str, form: Text) -> Bool {
  any at in @groups {
    at < groups.size and groups[at].kind == kind and groups[at].makes(word, form)
  }
}

pub spec fn Entry.makes_alone(self, groups: [Group], form: Text) -> Bool {
  any at in @groups { at < groups.size and groups[at].makes(@word, form) }
}

// The ending rule goes first, and the prefix rule meets the result.
pub spec fn Entry.makes_combined(self, groups: [Group], form: Text) -> Bool {
  any inflected: Text {
    @makes(groups, combining_endings, @word, inflected)
      and @makes(groups, combining_prefixes, inflected, form)
  }
}

pub spec fn Entry.spells(self, groups: [Group], spelling: Text) -> Bool {
  @word == spelling or @makes_alone(groups, spelling) or @makes_combined(groups, spelling)
}

// What a dictionary means: it spells each entry's word, and each form that its groups make of it,
// alone or combined.
pub spec fn Dictionary.spells(self, spelling: Text) -> Bool {
  any entry in @entries { entry.spells(@groups, spelling) }
}

pub fn Group.forms(self, word: Str) -> List<Text> {
  claim every form: Text { result.has(form) == @makes(word, form) }

  var forms = List<Text>()
  side = @kind.side
  for cut in 0..word.size + 1 {
    invariant every rule in @rules {
      size = rule.condition.text.size
      if rule.apply(word, side) is some(form)
          and (if side is :prefix { size } else { word.size - size }) < cut {
        forms.has(form)
      }
    }

    if word.is_boundary(cut)
        and @by_text.get(if side is :prefix { word[..cut] } else { word[cut..] }) is some(listed) {
      forms.append(listed.filter_map(at => @rules[at].apply(word, side)))
    }
  }

  forms
}

// Returns the forms that the entry's groups of this kind make of `word`.
pub fn Entry.forms(self, groups: [Group], kind: Kind, word: Str) -> List<Text> {
  claim every form: Text { result.has(form) == @makes(groups, kind, word, form) }

  var forms = List<Text>()
  for at in @groups {
    if groups[at].kind == kind { forms.append(groups[at].forms(word)) }
  }

  forms
}

fn Entry.combined_forms(self, groups: [Group]) -> List<Text> {
  claim every form: Text { result.has(form) == @makes_combined(groups, form) }

  var forms = List<Text>()
  prefixes = @groups.filter(at => groups[at].kind == combining_prefixes)
  if prefixes.is_empty() { return forms }

  // This spares looking through the entry's ending groups again for each form.
  prefixed = Entry { word: @word, groups: prefixes }
  inflected = @forms(groups, combining_endings, @word)
  for done, word in inflected {
    invariant every form: Text {
      forms.has(form)
        == any seen in inflected[..done] { @makes(groups, combining_prefixes, seen, form) }
    }

    forms.append(prefixed.forms(groups, combining_prefixes, word))
  }

  forms
}

pub fn Entry.spellings(self, groups: [Group]) -> List<Text> {
  claim every spelling: Text { result.has(spelling) == @spells(groups, spelling) }

  var spellings: List<Text> = [@word]
  for at in @groups { spellings.append(groups[at].forms(@word)) }
  prove every spelling: Text {
    spellings.has(spelling) == (@word == spelling or @makes_alone(groups, spelling))
  }

  spellings.append(@combined_forms(groups))
  spellings
}

pub fn Dictionary.expand(self) -> Set<Text> {
  claim every spelling: Text { result.has(spelling) == @spells(spelling) }

  var spellings = Set<Text>()
  for done, entry in @entries {
    invariant every spelling: Text {
      spellings.has(spelling) == any seen in @entries[..done] { seen.spells(@groups, spelling) }
    }

    spellings.extend(entry.spellings(@groups))
  }

  spellings
}
