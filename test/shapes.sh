#!/bin/sh
# Builds lists of unusual shapes. Each takes a few seconds, and would take minutes if the time grew
# with the square of its size.
set -e
. "$(dirname "$0")/helpers.sh"
max_seconds=30

# Takes the number of classes, the words in each, the forms of each word, the share of those that's
# missing, and the limit on groups. All the words end alike, so that no group can be shared, unless
# the last argument is "apart". Then each class ends in a Chinese character of its own.
try_shape() {
  awk -v classes="$1" -v words="$2" -v forms="$3" -v missing="$4" -v apart="$6" 'BEGIN {
    srand(1)
    for (class = 0; class < classes; class++) {
      letter = sprintf("%c%c%c", 229 + int(class / 4096), 128 + int(class / 64) % 64, 128 + class % 64)
      for (word = 0; word < words; word++) {
        stem = class "-" word (apart ? letter : "oo")
        print stem "\t" stem
        for (form = 0; form < forms; form++) {
          if (rand() >= missing) print stem "\t" stem "x" class "-" form
        }
      }
    }
  }' > list

  build_exactly --max-groups "$5"
}

try_shape 1 20 16000 0.02 65000  # Many forms to a word, with gaps.
try_shape 1 2 300000 0 65000     # Even more, with none.
try_shape 1 300000 1 0 1         # Many words to a class.
try_shape 130000 2 1 0 65000     # More classes than groups.
try_shape 20000 2 10 0 1 apart   # Many classes in one group.
