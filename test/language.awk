# Prints the list of a made-up language, with `words` base words. Each takes the endings of one of
# 40 classes, some common and some rare. One form in 50 is missing, and one in 200 is irregular.
# It needs draw.awk.
BEGIN {
  consonants = "b c d g k l m n p r s t v ñ ž"
  vowels = "a e i o u á é"
  srand(1)
  for (slot = 1; slot < 50; slot++) usual[slot] = syllables(1 + int(rand() * 2))
  for (class = 0; class < 40; class++) {
    vowel = pick("a e i o")
    ending[class, 0] = vowel pick("r n s")
    for (slot = 1; slot < 50; slot++) {
      ending[class, slot] = rand() < 0.85 ? vowel usual[slot] : syllables(2)
    }
  }

  for (word = 0; word < words; word++) {
    class = int(rand() ^ 3 * 40)
    root = syllables(2 + int(rand() * 2)) pick("b c d l m n t")
    for (slot = 0; slot < 50; slot++) {
      if (rand() < 0.02) continue
      form = (rand() < 0.005 ? syllables(3) : root) ending[class, slot]
      print root ending[class, 0] "\t" form "\tslot " slot
    }
  }
}
