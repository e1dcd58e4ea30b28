#!/bin/sh
# Tests the output and exit codes of the built program, $PROGRAM. It runs in an empty folder.
set -eu

# Runs a command, saves what it prints in the files out and err, and checks its exit code.
expect_exit() {
  expected_code=$1
  shift
  code=0
  "$@" > out 2> err || code=$?
  if [ "$code" != "$expected_code" ]; then
    echo "$*: expected exit code $expected_code, but got $code: $(cat err)"
    exit 1
  fi
}

expect_text() {
  grep -qF -- "$2" "$1" || { echo "expected '$2' in $1, but got: $(cat "$1")"; exit 1; }
}

printf 'name,parent,forecast,weight\nAll,,35,1\na,All,10,1\nb,All,20,2\n' > in
cat > expected <<'END'
name  weight  original  fractional  final
All        1        35     33.0000     33
  a        1        10     12.0000     12
  b        2        20     21.0000     21
END
expect_exit 0 "$PROGRAM" in
diff expected out
expect_exit 0 "$PROGRAM" - < in
diff expected out

# Where there's a device that's always full, the table can't be written to it.
if [ -c /dev/full ]; then
  expect_exit 3 sh -c '"$PROGRAM" in > /dev/full'
  expect_text err 'the output is incomplete'
fi

echo 'c,Nowhere,1,1' >> in
expect_exit 1 "$PROGRAM" in
expect_text err 'line 5: the parent "Nowhere" has no row of its own'
test ! -s out

expect_exit 2 "$PROGRAM" missing
expect_text err 'no such file or folder'

expect_exit 0 "$PROGRAM" --help
expect_text out usage
