#!/bin/sh
# Tests the output and exit codes of the built program, $PROGRAM. It runs in an empty folder.
set -eu

# Runs a command, saves what it prints in the files out and err, and checks its exit code.
expect_exit() {
  expected_code=$1
  shift
  code=0
  "$@" > out 2> err || code=$?
  if [ "$code" != "$expected_code" ]; then
    echo "$*: expected exit code $expected_code, but got $code: $(cat err)"
    exit 1
  fi
}

expect_text() {
  grep -qF -- "$2" "$1" || { echo "expected '$2' in $1, but got: $(cat "$1")"; exit 1; }
}

printf 'alloc 1 8 a.c:1\nuse 1 a.c:2\n' > good
expect_exit 0 "$PROGRAM" good
expect_text out '2 events'

printf 'use 1 a.c:2\n' > bad
expect_exit 1 "$PROGRAM" bad
expect_text err 'row 1: no live block'

# The trace isn't replaced, however standard input comes from it.
{ echo '# A comment, which a rewritten trace would lose.'; cat good; } > trace
cp trace original
ln -s trace link
expect_refusal() {
  expect_exit 2 "$PROGRAM" - --out "$1"
  expect_text err '--out would replace the trace'
  cmp trace original
}

expect_refusal trace < trace
expect_refusal link < trace
expect_refusal trace <> trace
{ read -r comment; expect_refusal trace; } < trace

# Another file can be replaced, and a device can be both the input and the output.
echo stale > other
expect_exit 0 "$PROGRAM" - --out other < trace
expect_text other 'alloc 0x1 8 a.c:1'
echo stale > other
cat trace | expect_exit 0 "$PROGRAM" - --out other
expect_text other 'alloc 0x1 8 a.c:1'
expect_exit 0 "$PROGRAM" - --out /dev/null < /dev/null

# The report isn't lost if --out is the file that it's printed to.
expect_exit 0 "$PROGRAM" good --out out
expect_text out '2 events'
expect_text out 'alloc 0x1 8 a.c:1'

# However the two outputs reach one file, it keeps what it had, and then gets both in full.
"$PROGRAM" good --out rewritten > report
echo earlier | cat - report rewritten > expected
touch both
ln both hard_link
ln -s both soft_link
for name in both "$PWD/both" hard_link soft_link /dev/stdout /dev/fd/1; do
  { echo earlier; "$PROGRAM" good --out "$name"; } > both
  cmp both expected
  echo earlier > both
  "$PROGRAM" - --out "$name" < good >> both
  cmp both expected
done

expect_exit 2 "$PROGRAM" missing
expect_text err 'no such file or folder'

if [ -e /dev/full ]; then
  expect_exit 3 sh -c '"$PROGRAM" good > /dev/full'
  expect_text err 'the report was lost'
fi

expect_exit 0 "$PROGRAM" --help
expect_text out usage
