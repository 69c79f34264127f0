#!/bin/sh
# Builds large lists with --prefixes. Each takes seconds, and would take minutes if the time grew
# with the square of its size.
set -e
. "$(dirname "$0")/helpers.sh"
max_seconds=90

# Takes the limit on groups, and the most entries that the list may need.
try_list() {
  build_exactly --prefixes --max-groups "$1"
  test "$(count_groups '[PS]FX [0-9]* [YN]')" -le "$1"
  expect_entries_within "$2"
}

# A million forms of 60,000 words. Without prefixes they take 470,000 entries.
draw_list czech -v words=60000 -v slots=12 -v missing=0
try_list 65000 60000
draw_list czech -v words=60000 -v slots=12 -v missing=0.02
try_list 52 95000

# Takes the number of words, the prefixes and the endings of each, and which of those go together:
# "all", or "few" for the first prefix with every ending and each other with one.
write_shape() {
  awk -v words="$1" -v prefixes="$2" -v endings="$3" -v pairs="$4" 'BEGIN {
    for (word = 0; word < words; word++) {
      stem = "aa" word "oo"
      print stem "\t" stem
      for (e = 0; e < endings; e++) print stem "\t" stem "x" e
      for (p = 0; p < prefixes; p++) {
        print stem "\t" p "y" stem
        if (pairs == "few" && p > 0) print stem "\t" p "y" stem "x" p
        else for (e = 0; e < endings; e++) print stem "\t" p "y" stem "x" e
      }
    }
  }' > list
}

write_shape 2 500 500 all      # Many combined forms to a word.
try_list 2 2
write_shape 2 50000 50000 few  # Many changes that don't go together.
try_list 65000 100000
write_shape 100000 1 1 all     # Many words to a class.
try_list 2 100000
