#!/bin/sh
# Builds a language of a million forms, with a tight limit and with a loose one.
set -e
export LC_ALL=C

awk -v words=20000 -f "$(dirname "$0")/language.awk" > list
cut -f2 list | sort -u > approved

for limit in 52 65000; do
  "$PROGRAM" build list --out out --max-groups $limit > report
  "$PROGRAM" expand out/words.aff out/words.dic | cmp - approved
  test "$(grep -c '^SFX [0-9]* N [0-9]*$' out/words.aff)" -le $limit

  # There are 20,000 stems, and about 5,000 irregular forms.
  entries=$(head -n 1 out/words.dic)
  test "$entries" -le 30000 || { echo "$entries entries under a limit of $limit"; exit 1; }
done

# The list could use more groups than there are letters.
test "$(grep -c '^SFX [0-9]* N [0-9]*$' out/words.aff)" -gt 52
"$PROGRAM" build list --out out --letters > report
"$PROGRAM" expand out/words.aff out/words.dic | cmp - approved
test "$(grep -c '^SFX [A-Za-z] N [0-9]*$' out/words.aff)" -eq 52
test "$(head -n 1 out/words.dic)" -le 30000
