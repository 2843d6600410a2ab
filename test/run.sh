#!/bin/sh
# Runs each command of the built program, $PROGRAM, and plays the example. It starts in an empty
# folder. A check of what -o may name belongs in outputs.py, and one of how copies run in processes.py.
set -eu

# Runs a command, saves what it prints in the files out and err, and checks its exit code.
expect_exit() {
  expected_code=$1
  shift
  code=0
  "$@" > out 2> err || code=$?
  if [ "$code" != "$expected_code" ]; then
    echo "$*: expected exit code $expected_code, but got $code: $(cat err)"
    exit 1
  fi
}

expect_text() {
  grep -qF -- "$2" "$1" || { echo "expected '$2' in $1, but got: $(cat "$1")"; exit 1; }
}

printf 'instrument erhu\ncommand erhu\n' > solo
echo 'erhu: A4:2 ~ B4' > song
expect_exit 0 "$PROGRAM" plan solo song
expect_text out 'measure 1: ~ B4 88200..176400'

expect_exit 2 "$PROGRAM" plan solo missing
expect_text err 'no such file or folder'

expect_exit 0 "$PROGRAM" --help
expect_text out usage

# The example plays with no warnings, and the same way every time.
examples=$(dirname "$0")/../examples
ln -s "$PROGRAM" orchestra
PATH=$PWD:$PATH
expect_exit 0 orchestra render "$examples/quartet.ensemble" "$examples/jasmine.score" -o first.wav
diff /dev/null err
expect_exit 0 orchestra render "$examples/quartet.ensemble" "$examples/jasmine.score" -o -
cmp first.wav out

# Its measures laid end to end give the whole track, with all parts or with some, and with cut rings.
sed 's/copies 4/copies 2/' "$examples/quartet.ensemble" > cramped
render_raw() {
  expect_exit 0 orchestra render cramped "$examples/jasmine.score" --raw -o - "$@"
}

for parts in '' '--only ruan --only erhu:'; do
  : > joined
  for range in 1 2 3 4-6 7 8 9 10 11 12 13 14-; do
    render_raw $parts --measures $range
    cat out >> joined
  done
  render_raw $parts
  expect_text err 'cuts off the ringing'
  cmp joined out
done

# Choosing those parts is the same as silencing the others.
sed -i 's/gain 50/gain 0/; s/ring 0.8s/&\ngain 0/' cramped
render_raw
cmp joined out
