#!/bin/sh
# Tests the output and exit codes of the built program, $PROGRAM. It runs in an empty folder.
set -e

# Runs a command, saves what it prints in the files out and err, and checks its exit code.
expect_exit() {
  expected_code=$1
  shift
  code=0
  "$@" > out 2> err || code=$?
  if [ "$code" != "$expected_code" ]; then
    echo "$*: expected exit code $expected_code, but got $code: $(cat err)"
    exit 1
  fi
}

expect_text() {
  grep -qF -- "$2" "$1" || { echo "expected '$2' in $1, but got: $(cat "$1")"; exit 1; }
}

printf 'P5 2 1 255\nab' > shot.pgm
expect_exit 0 "$PROGRAM" -o result/nested shot.pgm shot.pgm
printf 'P5\n2 1\n2\n\001\001' | cmp - result/nested/map.pgm

# The results are the same whether the folder, the one above it or neither was there.
for folder in result/nested result/beside; do
  cp result/nested/merged.png before.png
  expect_exit 0 "$PROGRAM" -o "$folder" shot.pgm shot.pgm
  cmp before.png "$folder/merged.png"
done

# A link doesn't hide that a shot is one of the results.
ln -s result/nested/merged.png link.png
expect_exit 2 "$PROGRAM" -o result/nested link.png
expect_text err 'would overwrite'

# This pipe is written once, as a converter would do.
mkfifo once
timeout 5 sh -c 'cat shot.pgm > once' &
expect_exit 2 timeout 20 "$PROGRAM" -o piped once
wait
expect_text err 'a pipe'

# Whatever isn't a file is refused by name, without waiting for it.
mkfifo silent
ln -s silent linked
for name in silent linked /dev/null result; do
  expect_exit 2 timeout 20 "$PROGRAM" -o piped shot.pgm "$name"
  expect_text err "$name"
done
test ! -e piped

cat shot.pgm | expect_exit 2 "$PROGRAM" -o piped /dev/stdin
expect_text err 'a pipe'

expect_exit 2 "$PROGRAM" -o result missing
expect_text err 'no such file or folder'

expect_exit 0 "$PROGRAM" --help
expect_text out usage
