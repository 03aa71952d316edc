#!/bin/sh
# Tests the output and exit codes of the built program, $PROGRAM. It runs in an empty folder.
set -eu

# Runs a command, saves what it prints in the files out and err, and checks its exit code.
expect_exit() {
  expected_code=$1
  shift
  code=0
  "$@" > out 2> err || code=$?
  if [ "$code" != "$expected_code" ]; then
    echo "$*: expected exit code $expected_code, but got $code: $(cat err)"
    exit 1
  fi
}

expect_text() {
  grep -qF -- "$2" "$1" || { echo "expected '$2' in $1, but got: $(cat "$1")"; exit 1; }
}

printf 'room Hall\nwall A 400 right\nwall B 300 right\nwall C ? right\nwall D 300 right\n' > sheet
expect_exit 0 "$PROGRAM" sheet
expect_text out '? -> 400  filled in'

expect_exit 2 "$PROGRAM" missing
expect_text err 'no such file or folder'

expect_exit 0 "$PROGRAM" --help
expect_text out usage

# However the sheet comes in, and whichever of its names --svg is given, it stays as it was.
cp sheet original
ln -s sheet soft
ln sheet hard
for name in sheet ./sheet soft hard; do
  for command in '"$0" sheet' '"$0" soft' '< sheet "$0" -' 'cat sheet | "$0" -' \
    'cat sheet | "$0" /dev/stdin'; do
    expect_exit 2 sh -c "$command --svg $name" "$PROGRAM"
    expect_text err 'would overwrite the sheet'
    cmp "$name" original
  done
done

# It does even behind a stream, which would otherwise take the picture.
expect_exit 2 sh -c '"$0" sheet --svg /dev/stdout >> sheet' "$PROGRAM"
expect_text err 'would overwrite the sheet'
cmp sheet original

# So does any other file that isn't a picture, even behind a link.
tr 4 5 < sheet > other
cp other original
ln -s other linked
for name in other linked; do
  expect_exit 2 "$PROGRAM" - --svg $name < sheet
  expect_text err "$name"
  cmp other original
  cmp out /dev/null
done

# Devices and pipes take the picture, and so does a stream that's being added to a file.
expect_exit 0 "$PROGRAM" sheet --svg /dev/null
mkfifo pipe
timeout 20 cat pipe > piped &
expect_exit 0 "$PROGRAM" sheet --svg pipe
wait
expect_text piped '</svg>'
for stream in /dev/stdout /dev/stderr /dev/fd/1 /dev/fd/2; do
  echo earlier > log
  "$PROGRAM" sheet --svg $stream >> log 2>&1
  expect_text log earlier
  expect_text log '</svg>'
done
