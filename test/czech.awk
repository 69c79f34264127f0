# Prints the list of a made-up language that's shaped like Czech, with `words` base words of `slots`
# endings each. Nouns take no prefix, verbs take ne- with every ending, and adjectives with half of
# them. One verb in four also takes po-, with none. The share `missing` of the forms is left out.
# It needs draw.awk.
function list(form) {
  if (form == stem || rand() >= missing) print stem "\t" form
}

BEGIN {
  consonants = "b c d h k l m n p r s t v č ž"
  vowels = "a e i o u á ě"
  srand(1)
  for (class = 0; class < 30; class++) {
    vowel = pick("a e i o")
    ending[class, 0] = vowel pick("t n ý")
    for (slot = 1; slot < slots; slot++) ending[class, slot] = vowel syllables(1 + int(rand() * 2))
  }

  for (word = 0; word < words; word++) {
    class = int(rand() ^ 2 * 30)
    do root = syllables(2 + int(rand() * 2)) pick("b c d l m n t"); while (root in taken)
    taken[root] = 1
    stem = root ending[class, 0]
    negated = class % 3 == 0 ? slots : class % 3 == 1 ? slots / 2 : 0
    for (slot = 0; slot < slots; slot++) {
      list(root ending[class, slot])
      if (slot < negated) list("ne" root ending[class, slot])
    }
    if (class % 3 == 0 && word % 4 == 0) list("po" stem)
  }
}
