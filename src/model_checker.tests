// A plain expander, written from Hunspell's manual. It calls nothing of the program's.

// Returns the form that a rule's line makes of the word, if it applies.
fn apply_rule(fields: [Str], word: Str) -> Text? {
  is_prefix = fields[0] == "PFX"
  (strip, add) =
    (if fields[2] == "0" { "" } else { fields[2] }, if fields[3] == "0" { "" } else { fields[3] })
  var places = List<List<Char>>(), is_inside = false
  for letter in fields[4].chars {
    if letter == '[' { places.push([]) }
    if letter is '[' | ']' {
      is_inside = letter == '['
      continue
    }

    if is_inside { places[places.size - 1].push(letter) } else { places.push([letter]) }
  }

  letters = word.char_list()
  if letters.size < places.size or word.size <= strip.size { return none }
  start = if is_prefix { 0 } else { letters.size - places.size }
  for at, allowed in places {
    if allowed != ['.'] and not allowed.has(letters[start + at]) { return none }
  }

  // Some checkers strip without looking, so the condition has to see to this.
  expect if is_prefix { word.starts_with(strip) } else { word.ends_with(strip) }
  if is_prefix { add + word[strip.size..] } else { word[..word.size - strip.size] + add }
}

pub fn expand(aff: Str, dic: Str) -> Set<Text> {
  lines = aff.lines().map(line => line.split(' ').list())
  marked_y = lines.filter(fields => fields.size == 4 and fields[2] == "Y").map(fields => fields[1])
  var spellings = Set<Text>()
  for line in dic.lines()[1..] {
    hidden = line.replace("\\/", "\t")
    (escaped, flags) = hidden.cut('/')
    word = escaped.replace("\t", "/")
    spellings.add(word)
    rules = lines.filter(fields => fields.size == 5 and (flags else "").split(',').has(fields[1]))
    prefixes = rules.filter(fields => fields[0] == "PFX" and marked_y.has(fields[1]))
    for fields in rules {
      form = apply_rule(fields, word) else continue
      spellings.add(form)
      if fields[0] == "SFX" and marked_y.has(fields[1]) {
        spellings.extend(prefixes.filter_map(prefix => apply_rule(prefix, form)))
      }
    }
  }

  spellings
}
