#!/bin/sh
# Builds large lists with --prefixes. Each takes seconds, and would take minutes if the time grew
# with the square of its size.
set -e
export LC_ALL=C

# Takes the limit on groups, and the most entries that the list may need.
try_list() {
  timeout 90 "$PROGRAM" build list --out out --prefixes --max-groups "$1" > report ||
    { echo "a build with $1 groups failed, or took over 90 seconds"; exit 1; }
  cut -f2 list | sort -u > approved
  "$PROGRAM" expand out/words.aff out/words.dic | cmp - approved
  test "$(grep -c '^[PS]FX [0-9]* [YN] [0-9]*$' out/words.aff)" -le "$1"

  entries=$(head -n 1 out/words.dic)
  test "$entries" -le "$2" || { echo "$entries entries under a limit of $1, and not $2"; exit 1; }
}

# A million forms of 60,000 words. Without prefixes they take 470,000 entries.
awk -v words=60000 -v slots=12 -v missing=0 -f "$(dirname "$0")/czech.awk" > list
try_list 65000 60000
awk -v words=60000 -v slots=12 -v missing=0.02 -f "$(dirname "$0")/czech.awk" > list
try_list 52 95000

# Takes the number of words, the prefixes and the endings of each, and which of those go together:
# "all", or "few" for the first prefix with every ending and each other with one.
write_shape() {
  awk -v words="$1" -v prefixes="$2" -v endings="$3" -v pairs="$4" 'BEGIN {
    for (word = 0; word < words; word++) {
      stem = "aa" word "oo"
      print stem "\t" stem
      for (e = 0; e < endings; e++) print stem "\t" stem "x" e
      for (p = 0; p < prefixes; p++) {
        print stem "\t" p "y" stem
        if (pairs == "few" && p > 0) print stem "\t" p "y" stem "x" p
        else for (e = 0; e < endings; e++) print stem "\t" p "y" stem "x" e
      }
    }
  }' > list
}

write_shape 2 500 500 all      # Many combined forms to a word.
try_list 2 2
write_shape 2 50000 50000 few  # Many changes that don't go together.
try_list 65000 100000
write_shape 100000 1 1 all     # Many words to a class.
try_list 2 100000
