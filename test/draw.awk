# Helpers for the programs that draw a language, which set `consonants` and `vowels`.
function pick(choices,    items, count) {
  count = split(choices, items, " ")
  return items[1 + int(rand() * count)]
}

function syllables(count,    text) {
  text = ""
  while (count-- > 0) text = text pick(consonants) pick(vowels)
  return text
}
