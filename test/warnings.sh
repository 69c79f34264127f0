#!/bin/sh
# Builds lists of half a million forms that deserve a warning, and checks it against the output.
set -e
export LC_ALL=C

# Takes the forms of each of 1,000 words, and the share of those that's missing.
write_list() {
  awk -v forms="$1" -v missing="$2" 'BEGIN {
    srand(1)
    for (word = 0; word < 1000; word++) {
      root = ""
      for (at = 0; at < 7; at++) root = root sprintf("%c", 97 + int(rand() * 26))
      print root "at\t" root "at"
      for (form = 1; form < forms; form++) {
        if (rand() >= missing) print root "at\t" root "o" form
      }
    }
  }' > list
}

expect_only_warning() {
  test "$(wc -l < err)" -eq 1 && grep -qF "affixer: warning: $1" err ||
    { echo "expected just the warning '$1', but got: $(cat err)"; exit 1; }
}

figure() { awk -v row="^$1  " '$0 ~ row { print $NF }' report; }

# With many gaps, an entry has so many groups that its line is too long.
write_list 600 0.3
"$PROGRAM" build list --out out > report 2> err
expect_only_warning "out/words.dic:$(awk 'length >= 500 { print NR; exit }' out/words.dic): Vim"

write_list 500 0.02
"$PROGRAM" build list --out out --letters > report 2> err
expect_only_warning "it took $(figure Rules) rules to save $(figure 'Entries saved') entries"

# With more groups, the same list has nothing amiss.
"$PROGRAM" build list --out out > report 2> err
diff /dev/null err
