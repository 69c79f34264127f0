#!/bin/sh
# Builds a language of a million forms, with a tight limit and with a loose one.
set -e
. "$(dirname "$0")/helpers.sh"

# There are 20,000 stems, and about 5,000 irregular forms.
draw_list language -v words=20000

for limit in 52 65000; do
  build_exactly --max-groups $limit
  test "$(count_groups 'SFX [0-9]* N')" -le $limit
  expect_entries_within 30000
done

# The list could use more groups than there are letters.
test "$(count_groups 'SFX [0-9]* N')" -gt 52
build_exactly --letters
test "$(count_groups 'SFX [A-Za-z] N')" -eq 52
expect_entries_within 30000
