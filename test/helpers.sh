# Helpers for the scripts that build large lists. They all work on the file named list.
export LC_ALL=C
scripts=$(dirname "$0")

# Writes the list. Takes the name of an awk program in this folder, and then its -v settings.
draw_list() {
  language=$1
  shift
  awk "$@" -f "$scripts/draw.awk" -f "$scripts/$language.awk" > list
}

# Expects standard input to have just the list's forms, each once and in order.
expect_approved() {
  cut -f2 list | sort -u > approved
  cmp - approved
}

# Builds the list with these options, and expects the files to expand to just its forms. If the
# script sets max_seconds, the build may take no longer.
build_exactly() {
  timeout "${max_seconds:-0}" "$PROGRAM" build list --out out "$@" > report ||
    { echo "a build of $(wc -l < list) lines with $* failed, or ran out of time"; exit 1; }
  "$PROGRAM" expand out/words.aff out/words.dic | expect_approved
}

# Takes a pattern for a group's heading, without its count of rules.
count_groups() { grep -c "^$1 [0-9]*\$" out/words.aff; }

expect_entries_within() {
  entries=$(head -n 1 out/words.dic)
  test "$entries" -le "$1" || { echo "expected $1 entries at most, but got $entries"; exit 1; }
}
