#!/bin/sh
# Has someone else's spelling checker, Vim's, read the two files and list what they spell.
set -e
. "$(dirname "$0")/helpers.sh"

if ! vim --version 2> /dev/null | grep -q '+syntax'; then
  echo "there's no Vim with a spelling checker" > "$SKIP_FILE"
  exit 0
fi

# Takes the options to build the list with.
try_options() {
  "$PROGRAM" build list --out . "$@" > report
  vim -u NONE -i NONE -N -es <<'END'
set encoding=utf-8
mkspell! words.utf-8.spl words
set spelllang=words.utf-8.spl spell
spelldump
write! dump
quitall!
END
  grep -v '^#' dump | sort -u | expect_approved
}

draw_list language -v words=500
for limit in 1 8 65000; do try_options --max-groups $limit; done

draw_list czech -v words=500 -v slots=12 -v missing=0.02
printf 'bád\nbád\tbhád\nbó\nbó\tbhó\nbun\nbun\tmbun\nbrog\nbrog\tmbrog\n' >> list
for limit in 8 100 65000; do
  try_options --prefixes --max-groups $limit
  grep -q '^PFX' words.aff
done

# These use every letter.
for option in "" --prefixes; do
  try_options --letters $option
  grep -q '^[PS]FX z ' words.aff
done
