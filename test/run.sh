#!/bin/sh
# Tests the output and exit codes of the built program, $PROGRAM. It runs in an empty folder.
set -eu

# Runs a command, saves what it prints in the files out and err, and checks its exit code.
expect_exit() {
  expected_code=$1
  shift
  code=0
  "$@" > out 2> err || code=$?
  if [ "$code" != "$expected_code" ]; then
    echo "$*: expected exit code $expected_code, but got $code: $(cat err)"
    exit 1
  fi
}

expect_text() {
  grep -qF -- "$2" "$1" || { echo "expected '$2' in $1, but got: $(cat "$1")"; exit 1; }
}

printf 'instrument erhu\ncommand erhu\n' > solo
echo 'erhu: A4:2 ~ B4' > song
expect_exit 0 "$PROGRAM" plan solo song
expect_text out 'measure 1: ~ B4 88200..176400'

expect_exit 2 "$PROGRAM" plan solo missing
expect_text err 'no such file or folder'

expect_exit 0 "$PROGRAM" --help
expect_text out usage

# The example plays with no warnings, and the same way every time.
examples=$(dirname "$0")/../examples
ln -s "$PROGRAM" orchestra
PATH=$PWD:$PATH
expect_exit 0 orchestra render "$examples/quartet.ensemble" "$examples/jasmine.score" -o first.wav
diff /dev/null err
expect_exit 0 orchestra render "$examples/quartet.ensemble" "$examples/jasmine.score" -o -
cmp first.wav out

# Its measures laid end to end give the whole track, with all parts or with some, and with cut rings.
sed 's/copies 4/copies 2/' "$examples/quartet.ensemble" > cramped
render_raw() {
  expect_exit 0 orchestra render cramped "$examples/jasmine.score" --raw -o - "$@"
}

for parts in '' '--only ruan --only erhu:'; do
  : > joined
  for range in 1 2 3 4-6 7 8 9 10 11 12 13 14-; do
    render_raw $parts --measures $range
    cat out >> joined
  done
  render_raw $parts
  expect_text err 'cuts off the ringing'
  cmp joined out
done

# Choosing those parts is the same as silencing the others.
sed -i 's/gain 50/gain 0/; s/ring 0.8s/&\ngain 0/' cramped
render_raw
cmp joined out

# With a mute instrument, a saved track is kept, and every other kind of output gets the damaged one.
sed 's/orchestra synth erhu/orchestro synth erhu/' "$examples/quartet.ensemble" > misspelled
render_mute() {
  expect_exit 1 orchestra render misspelled "$examples/jasmine.score" -o "$1"
}

mkdir takes
render_mute takes/new.wav
mv err losses
expect_text losses 'error: erhu 1 '

cp first.wav takes/good.wav
ln -s good.wav takes/link
ln -s takes/link link-to-link
for name in takes/good.wav takes/link link-to-link; do
  render_mute $name
  cmp first.wav takes/good.wav
  [ "$(tail -n 1 err)" = "error: erhu played no notes, so $name was left as it was" ]
  [ "$(ls -A takes | paste -sd ' ')" = 'good.wav link new.wav' ]
done

# Renders to $1, and expects the damaged track in the file $2.
expect_damaged() {
  render_mute "$1"
  wait
  cmp takes/new.wav "$2"
  [ "$(sort err)" = "$(sort losses)" ]
}

expect_damaged - out
expect_damaged /dev/stdout out
ln -s /dev/stdout stream
expect_damaged stream out
ln -s stream link-to-stream
expect_damaged link-to-stream out
expect_damaged /dev/fd/3 third 3> third
ln -s unborn.wav dangling
expect_damaged dangling unborn.wav
mkfifo pipe
timeout 60 cat pipe > piped &
expect_damaged pipe piped
render_mute /dev/null
[ "$(sort err)" = "$(sort losses)" ]
