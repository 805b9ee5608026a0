#!/bin/sh
# Tests the output and exit codes of the built program, $PROGRAM. It runs in an empty folder.
set -eu

# Runs a command, saves what it prints in the files out and err, and checks its exit code.
expect_exit() {
  expected_code=$1
  shift
  code=0
  "$@" > out 2> err || code=$?
  if [ "$code" != "$expected_code" ]; then
    echo "$*: expected exit code $expected_code, but got $code: $(cat err)"
    exit 1
  fi
}

expect_text() {
  grep -qF -- "$2" "$1" || { echo "expected '$2' in $1, but got: $(cat "$1")"; exit 1; }
}

mkdir -p poll/first poll/second
printf '1 Roof\n2 Dam\n' > poll/projects.txt
printf 'batch 1\n1: 2 1\n' > poll/first/1.txt
printf 'batch 1\n1: 1 2\n' > poll/second/1.txt
expect_exit 1 "$PROGRAM" check poll
expect_text out 'ballot 1 differs at choice 1'

printf 'batch 1\n1: 2 1\n' > poll/second/1.txt
expect_exit 0 "$PROGRAM" check poll
expect_text out 'Counted: 1 ballot in 1 batch.'

# More ballots than the tally's two-byte counters can take.
{ echo 'batch 2'; seq 70000 | sed 's/$/: 1/'; } | tee poll/first/2.txt > poll/second/2.txt
expect_exit 0 "$PROGRAM" pair poll 1 2
expect_text out '1 beats 2 by 70000 to 1'

# More batches than `sheets` writes at once. Each has a sheet, in order.
for name in $(seq 3 600); do
  printf 'batch %s\n1: 1\n' "$name" | tee "poll/first/$name.txt" > "poll/second/$name.txt"
done
expect_exit 0 "$PROGRAM" sheets poll 1 2
[ "$(sed -n 's/^Batch \([0-9]*\):.*/\1/p' out)" = "$(seq 600)" ] || { echo "a sheet is lost"; exit 1; }

# Any of them can be printed alone, though other names start or end with its own.
for name in 1 60 257 600; do
  expect_exit 0 "$PROGRAM" sheets poll 1 2 --batch "$name"
  [ "$(sed -n 's/^Batch \([0-9]*\):.*/\1/p' out)" = "$name" ] || { echo "not just sheet $name"; exit 1; }
done

# Every batch is downloaded again, and the list is one ballot short for the largest.
cp -R poll again
for name in $(seq 600); do cp "poll/first/$name.txt" "again/first/$name (1).txt"; done
expect_exit 1 "$PROGRAM" check again
warned=$(sed -n 's/^  first.\([0-9]*\) (1).txt line 1: this is the heading of batch \1;.*/\1/p' out)
[ "$(echo "$warned" | sort -n)" = "$(seq 600)" ] || { echo "a copy has no warning"; exit 1; }

rm again/first/*'(1).txt'
seq 600 | sed 's/.*/batch &: 1/; s/^batch 2: 1/batch 2: 69999/' > again/batches.txt
expect_exit 1 "$PROGRAM" outlook again
expect_text out 'There is no outlook, as more ballots are entered than listed in batch 2.'

if [ -w /dev/full ]; then
  expect_exit 3 sh -c '"$PROGRAM" count poll > /dev/full'
  expect_text err 'output was lost'
fi

# One folder under both names isn't two entries.
mkdir -p linked/first
cp poll/projects.txt linked
cp poll/first/1.txt linked/first
ln -s first linked/second
expect_exit 2 "$PROGRAM" count linked
expect_text err 'first and second are the same folder'

# A link can't lead out of its folder.
rm linked/second
ln -s ../poll/second linked/second
expect_exit 2 "$PROGRAM" count linked
expect_text err 'access is denied'

# A list that's a broken link isn't taken for no list.
ln -s lost.txt poll/batches.txt
expect_exit 2 "$PROGRAM" count poll
expect_text err 'batches.txt'

# Under another name, a link counts as a misnamed list unless it leads to a folder.
mv poll/batches.txt poll/Batches
expect_exit 2 "$PROGRAM" count poll
expect_text err 'Batches looks like the list of batches, which must be called batches.txt'
mkdir poll/lost.txt
expect_exit 0 "$PROGRAM" count poll

expect_exit 2 "$PROGRAM" check missing
expect_text err 'no such file or folder'

expect_exit 0 "$PROGRAM" --help
expect_text out usage
