#!/bin/sh
# Tests the output and exit codes of the built program, $PROGRAM. It runs in an empty folder.
set -e
set -u

# Runs a command, saves what it prints in the files out and err, and checks its exit code.
expect_exit() {
  expected_code=$1
  shift
  code=0
  "$@" > out 2> err || code=$?
  if [ "$code" != "$expected_code" ]; then
    echo "$*: expected exit code $expected_code, but got $code: $(cat err)"
    exit 1
  fi
}

expect_text() {
  grep -qF -- "$2" "$1" || { echo "expected '$2' in $1, but got: $(cat "$1")"; exit 1; }
}

printf 'SET UTF-8\nFLAG num\n\nSFX 1 N 1\nSFX 1 0 s .\n' > words.aff
printf '1\ncat/1\n' > words.dic
printf 'cat\ncats\n' > expected
expect_exit 0 "$PROGRAM" expand words.aff words.dic
diff expected out

cat words.dic | expect_exit 0 "$PROGRAM" expand words.aff /dev/stdin
diff expected out

expect_exit 2 "$PROGRAM" expand missing.aff words.dic
expect_text err 'no such file or folder'

# The list is safe under any of its names.
printf 'cat\tcats\tN;PL\n' > list
mkdir kept
cp list kept/words.dic
ln -s kept/words.dic soft_link
ln kept/words.dic hard_link
ln -s kept folder_link
for name in soft_link hard_link folder_link/words.dic kept/../kept/words.dic; do
  expect_exit 2 "$PROGRAM" build $name --out kept
  expect_text err 'the output would overwrite'
done
expect_exit 2 "$PROGRAM" build kept/words.dic --out folder_link
expect_exit 3 "$PROGRAM" build kept/words.dic --out kept/missing/..
cmp list kept/words.dic

# An output file that's a link is left alone, whether or not it leads out of its folder.
mkdir linked
echo old | tee beside > linked/beside
for name in words.aff words.dic; do
  for target in beside ../beside; do
    ln -s $target linked/$name
    expect_exit 3 "$PROGRAM" build list --out linked
    test "$(readlink linked/$name)" = $target
    test "$(cat linked/$name)" = old
    rm linked/$name
  done
done

# A build whose report of lost labels can't be printed doesn't pass for a success.
if [ -c /dev/full ]; then
  expect_exit 3 sh -c '"$PROGRAM" build list --out built > /dev/full'
  expect_text err 'the output is incomplete'
  test "$(wc -l < err)" -eq 1  # The list deserves a warning, but a build that fails gives none.
fi

# A list that comes through a pipe is warned of only if it ends inside a line, and not if it pauses.
printf 'city\ncity\tcit' | expect_exit 0 "$PROGRAM" build /dev/stdin --out built
expect_text err 'affixer: warning: /dev/stdin:2: the last line has no newline'
(printf 'city\ncity\tcit'; sleep 1; printf 'ies\n') |
  expect_exit 0 "$PROGRAM" build /dev/stdin --out built
diff /dev/null err

# A warning that can't be written doesn't change the exit code.
if [ -c /dev/full ]; then
  expect_exit 0 sh -c '"$PROGRAM" build list --out built 2> /dev/full'
fi

expect_exit 0 "$PROGRAM" --help
expect_text out usage
