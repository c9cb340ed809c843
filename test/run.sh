#!/bin/sh
# Tests the output and exit codes of the built program, $PROGRAM. It runs in an empty folder.
set -eu

# Runs a command, saves what it prints in the files out and err, and checks its exit code.
expect_exit() {
  expected_code=$1
  shift
  code=0
  "$@" > out 2> err || code=$?
  if [ "$code" != "$expected_code" ]; then
    echo "$*: expected exit code $expected_code, but got $code: $(cat err)"
    exit 1
  fi
}

expect_text() {
  grep -qF -- "$2" "$1" || { echo "expected '$2' in $1, but got: $(cat "$1")"; exit 1; }
}

printf '[class noun]\nം > ത്ത + ിൽ\n[stems noun]\nമരം\n' > source
expect_exit 0 "$PROGRAM" pack source -o dict

echo 'മരത്തിൽ മരത്തൽ' > essay
expect_exit 1 "$PROGRAM" check dict essay
echo 'essay:1:9: മരത്തൽ' | diff - out

expect_exit 2 "$PROGRAM" check missing essay
expect_text err 'no such file or folder'

# A report that couldn't be written isn't a finished one, whatever it would have said.
for command in 'check dict essay' 'explain dict മരത്തിൽ' 'suggest dict മരത്തൽ'; do
  expect_exit 2 sh -c "\"\$PROGRAM\" $command > /dev/full"
  expect_text err "couldn't be written"
done

# A link is judged by the file that it leads to.
ln -s essay essay-link
expect_exit 2 "$PROGRAM" pack source -o essay-link
expect_text err "spellpack: essay-link isn't a dictionary"
echo 'മരത്തിൽ മരത്തൽ' | diff - essay-link
ln -s dict dict-link
expect_exit 0 "$PROGRAM" pack essay -o dict-link
expect_exit 0 "$PROGRAM" check dict essay

mkdir folder
mkfifo pipe
expect_exit 2 "$PROGRAM" pack source -o folder
expect_text err "it's a folder"
expect_exit 2 timeout 20 "$PROGRAM" pack source -o pipe
expect_text err "it's a pipe"
expect_exit 0 "$PROGRAM" pack source -o /dev/null

# This file is saved after pack has begun, while it's reading its source.
timeout 20 sh -c 'exec > pipe; echo ഒരു > late; cat source' &
expect_exit 2 timeout 20 "$PROGRAM" pack pipe -o late
wait
expect_text err "late isn't a dictionary"
echo ഒരു | diff - late

expect_exit 0 "$PROGRAM" --help
expect_text out usage
