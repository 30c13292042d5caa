#!/bin/sh
# Tests the output and exit codes of the built program, $PROGRAM. It runs in an empty folder.
set -eu

# Runs a command, saves what it prints in the files out and err, and checks its exit code.
expect_exit() {
  expected_code=$1
  shift
  code=0
  "$@" > out 2> err || code=$?
  if [ "$code" != "$expected_code" ]; then
    echo "$*: expected exit code $expected_code, but got $code: $(cat err)"
    exit 1
  fi
}

expect_text() {
  grep -qF -- "$2" "$1" || { echo "expected '$2' in $1, but got: $(cat "$1")"; exit 1; }
}

expect_exit 0 "$PROGRAM" invent known --animals 3
expect_exit 0 "$PROGRAM" invent twins --animals 3
expect_exit 0 "$PROGRAM" invent later --animals 3 --sighting 2
cmp known/shell-0003.pgm twins/shell-0003.pgm
expect_exit 1 cmp known/shell-0003.pgm later/shell-0003.pgm

expect_exit 0 "$PROGRAM" add site known/shell-0001.pgm known/shell-0002.pgm
expect_exit 0 "$PROGRAM" identify site twins/shell-0001.pgm
expect_text out '1      0.00  close  shell-0001'
expect_exit 0 "$PROGRAM" identify site later/shell-0002.pgm
expect_text out 'close  shell-0002'
expect_exit 1 "$PROGRAM" identify site later/shell-0003.pgm
expect_text out 'No known animal looks close'
expect_exit 2 "$PROGRAM" identify missing later/shell-0003.pgm
expect_text err 'no such file or folder'

# Eight colleagues add an animal each at the same moment, and none is lost.
for colleague in 1 2 3 4 5 6 7 8; do
  "$PROGRAM" add site later/shell-0003.pgm --name "by-$colleague" > /dev/null &
done
wait
expect_exit 0 "$PROGRAM" list site
[ "$(wc -l < out)" -eq 10 ] || { echo "expected 10 animals, but got: $(cat out)"; exit 1; }

# Nor is one lost when they all start the same catalog.
for round in 1 2 3 4 5 6 7 8 9 10; do
  for colleague in 1 2 3 4 5 6 7 8; do
    "$PROGRAM" add "new-$round" later/shell-0003.pgm --name "by-$colleague" > /dev/null &
  done
  wait
  expect_exit 0 "$PROGRAM" list "new-$round"
  [ "$(wc -l < out)" -eq 8 ] || { echo "expected 8 animals, but got: $(cat out)"; exit 1; }
done

# Colleagues record and move at the same moment. Each picture is offered twice, and saved once.
expect_exit 0 "$PROGRAM" add busy known/*.pgm
for day in 2 3 4 5; do
  expect_exit 0 "$PROGRAM" invent "day-$day" --animals 1 --sighting "$day"
done
for day in 2 3 4 5 2 3 4 5; do
  "$PROGRAM" record busy shell-0001 "day-$day/shell-0001.pgm" >> recorded 2> /dev/null &
done
"$PROGRAM" move busy shell-0001 2 > /dev/null &
"$PROGRAM" move busy shell-0001 3 > /dev/null &
wait
sort recorded > in-order
printf 'Recorded shell-0001 as sighting %s.\n' 4 5 6 7 | cmp - in-order
expect_exit 0 "$PROGRAM" history busy --name shell-0001
[ "$(wc -l < out)" -eq 8 ] || { echo "expected 7 sightings, but got: $(cat out)"; exit 1; }

# A pipe can't be read in pieces, and gives the same answer.
expect_exit 0 "$PROGRAM" identify site later/shell-0002.pgm
cat site | "$PROGRAM" identify /dev/stdin later/shell-0002.pgm | cmp - out
cat later/shell-0002.pgm | "$PROGRAM" identify site /dev/stdin | cmp - out

expect_exit 0 "$PROGRAM" --help
expect_text out usage
