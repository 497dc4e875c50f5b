#!/bin/sh
# Tests the output and exit codes of the built program, $PROGRAM. It runs in an empty folder.
set -eu

# Runs a command, saves what it prints in the files out and err, and checks its exit code.
expect_exit() {
  expected_code=$1
  shift
  code=0
  "$@" > out 2> err || code=$?
  if [ "$code" != "$expected_code" ]; then
    echo "$*: expected exit code $expected_code, but got $code: $(cat err)"
    exit 1
  fi
}

expect_text() {
  grep -qF -- "$2" "$1" || { echo "expected '$2' in $1, but got: $(cat "$1")"; exit 1; }
}

example=$(dirname "$0")/../examples/instant.txt
expect_exit 0 "$PROGRAM" "$example"
expect_text out '39 tests, covering 25 of 25 transitions'
mv out report

mkdir scripts
expect_exit 0 "$PROGRAM" "$example" --out scripts
diff report scripts/coverage.txt
expect_text scripts/banks/Alder/T002-sender.txt '6. SEND recall-request to switch.'
expect_text scripts/banks/Alder/messages/T001-M05-acceptance.xml '<OrgnlMsgId>T001-M01<'
if grep -q recall scripts/banks/Birch/*.txt scripts/banks/Cedar/*.txt; then
  echo "a bank without recalls is tested on them"
  exit 1
fi

# A second run writes the same files, but not over the first's.
expect_exit 3 "$PROGRAM" "$example" --out scripts
expect_exit 0 "$PROGRAM" "$example" --out again
diff -r scripts again

# Neither the current folder nor a link will do, even if it's empty.
mkdir empty
ln -s empty link
expect_exit 3 "$PROGRAM" "$example" --out link
expect_text err "can't write link: a link can't be used, so name a new folder"
expect_exit 3 sh -c 'cd empty && "$0" "$1" --out .' "$PROGRAM" "$example"
expect_text err "can't write .: the current folder can't be used, so name a new folder"
test -L link
rmdir empty

echo 'start' > bad
expect_exit 1 "$PROGRAM" bad
expect_text err 'bad:1: expected `start NAME`'

# The longest names fit in a real file's name.
long=$(printf '%0200d' 0)
printf '%s\n' "sides $long, b" "bank $long plays $long" 'start s' 'finish e' "message $long" \
  "s -> e: $long sends $long to b" > longest
expect_exit 0 "$PROGRAM" longest --out long
test -f "long/banks/$long/T001-$long.txt"
test -f "long/banks/$long/messages/T001-M01-$long.json"

expect_exit 2 "$PROGRAM" missing
expect_text err 'no such file or folder'

expect_exit 0 "$PROGRAM" --help
expect_text out usage

# A whole round. Everything passes, and then Birch gains a feature that only a sender needs.
sed 's/,,\r$/,pass,/' again/results.csv > scripts/results.csv
expect_exit 0 "$PROGRAM" "$example" --results scripts
expect_text out '5 of 5 certified'

cp -R scripts untouched
sed 's/^  supports retry$/&, enquiry/' "$example" > edited
expect_exit 0 "$PROGRAM" edited --results scripts --out second
expect_text out '4 of 5 certified'
cmp edited second/as-issued.txt
head -n 9 out > standings
expect_exit 0 "$PROGRAM" edited --results second
head -n 9 out | diff - standings

# The first round's sheet doesn't count in the second's folder.
cp -R second mixed
cp scripts/results.csv mixed
expect_exit 1 "$PROGRAM" edited --results mixed
expect_text err "mixed/results.csv:1: this sheet wasn't issued with this as-issued.txt"

# Just one of its scripts is still to run, and each file that's written is as in the whole round.
expect_exit 0 "$PROGRAM" edited --results scripts --out weeded --remaining
expect_text out 'Bank scripts written: 1 of 46'
test "$(ls weeded/banks)" = Birch
test -z "$(diff -r weeded second | grep -v '^Only in second')"

ln -s scripts earlier
expect_exit 3 "$PROGRAM" edited --results scripts --out earlier/third
expect_text err 'the folder of results has to stay as it is'
diff -r scripts untouched
