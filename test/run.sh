#!/bin/sh
# Tests the output and exit codes of the built program, $PROGRAM. It runs in an empty folder.
set -eu

# Runs a command, saves what it prints in the files out and err, and checks its exit code.
expect_exit() {
  expected_code=$1
  shift
  code=0
  "$@" > out 2> err || code=$?
  if [ "$code" != "$expected_code" ]; then
    echo "$*: expected exit code $expected_code, but got $code: $(cat err)"
    exit 1
  fi
}

expect_text() {
  grep -qF -- "$2" "$1" || { echo "expected '$2' in $1, but got: $(cat "$1")"; exit 1; }
}

mkdir -p old/parse new/parse
for run in 1 2 3; do
  seq 1000 1009 > old/parse/$run
  seq 2000 2009 > new/parse/$run
done

expect_exit 1 "$PROGRAM" old new
expect_text out 'parse      slower'
expect_exit 0 "$PROGRAM" new/ "$PWD/old"
expect_text out 'parse      faster'

mkdir 'old/.NET startup'
ln -s nowhere new/parse/.latest
expect_exit 1 "$PROGRAM" old/ new
expect_text err 'slowdown: skipped old/.NET startup'
expect_text err 'slowdown: skipped new/parse/.latest'

rm old/parse/2 old/parse/3
expect_exit 3 "$PROGRAM" old new
expect_text out 'parse      needs more runs'

ln -s 1 old/parse/latest
expect_exit 2 "$PROGRAM" old new
expect_text err "old/parse/latest: it's the same file as the run 1"
rm old/parse/latest

ln new/parse/1 new/parse/4
expect_exit 2 "$PROGRAM" old new
expect_text err "new/parse/4: it's the same file as the run 1"
rm new/parse/4

mkdir -p tue/parse wed/parse
seq 1000 1009 | tee tue/parse/1 > wed/parse/1
expect_exit 1 "$PROGRAM" --more-old tue/ old new --more-old="$PWD/wed"
expect_text out ' 3+3'
expect_exit 0 "$PROGRAM" new --more-new tue old --more-new wed
expect_text out ' 3+3'

ln -s tue latest
expect_exit 2 "$PROGRAM" old new --more-old tue --more-old latest
expect_text err "latest/parse/1: it's the same file as the run tue/parse/1"

ln new/parse/3 wed/parse/2
expect_exit 2 "$PROGRAM" old new --more-new wed
expect_text err "wed/parse/2: it's the same file as the run new/parse/3"

expect_exit 2 "$PROGRAM" old missing
expect_text err 'no such file or folder'

expect_exit 0 "$PROGRAM" --help
expect_text out usage
