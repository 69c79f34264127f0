#!/bin/sh
# Has someone else's spelling checker, Vim's, read the two files and list what they spell.
set -e
export LC_ALL=C

if ! vim --version 2> /dev/null | grep -q '+syntax'; then
  echo "there's no Vim with a spelling checker" > "$SKIP_FILE"
  exit 0
fi

awk -v words=500 -f "$(dirname "$0")/language.awk" > list
cut -f2 list | sort -u > approved

for limit in 1 8 65000; do
  "$PROGRAM" build list --out . --max-groups $limit > report
  vim -u NONE -i NONE -N -es <<'END'
set encoding=utf-8
mkspell! words.utf-8.spl words
set spelllang=words.utf-8.spl spell
spelldump
write! dump
quitall!
END
  grep -v '^#' dump | sort -u | cmp - approved
done
