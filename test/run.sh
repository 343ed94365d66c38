#!/bin/sh
# Tests the output and exit codes of the built program, $PROGRAM. It runs in an empty folder.
set -eu

# Runs a command, saves what it prints in the files out and err, and checks its exit code.
expect_exit() {
  expected_code=$1
  shift
  code=0
  "$@" > out 2> err || code=$?
  if [ "$code" != "$expected_code" ]; then
    echo "$*: expected exit code $expected_code, but got $code: $(cat err)"
    exit 1
  fi
}

expect_text() {
  grep -qF -- "$2" "$1" || { echo "expected '$2' in $1, but got: $(cat "$1")"; exit 1; }
}

cat > policy.json <<'END'
{"ladder": [{"name": "Reminder", "action": "letter", "wait_days": 10, "text": ["{invoices}"]}]}
END
cat > history.csv <<'END'
date,customer,event,invoice,amount,due,check,stage
2020-01-01,Acme,invoice,1,1250.00,2020-01-31,,
2020-02-01,Acme,payment,1,0.01,,,
END

expect_exit 0 "$PROGRAM" policy.json history.csv --today 2020-02-02
expect_text out 'Acme: Reminder'
expect_text out '1,249.99'

# With no --today, it's the local date. These two zones are never on the same day, and the date is
# read before and after in case midnight passes.
for TZ in EAST-14 WEST+12; do
  export TZ
  before=$(date +%F)
  expect_exit 0 "$PROGRAM" policy.json history.csv
  grep -qF "Follow-up for $before" out || expect_text out "Follow-up for $(date +%F)"
done

expect_exit 2 "$PROGRAM" policy.json missing
expect_text err 'no such file or folder'

record() { "$PROGRAM" policy.json history.csv --today 2020-02-02 --letters --record "$@"; }
record_unseen() { record >&-; }

# Letters that were lost aren't recorded.
cp history.csv expected
expect_exit 3 record_unseen
cmp history.csv expected

# A history that's a link stays one, and a run that adds nothing doesn't replace the file.
mkdir books
mv history.csv books
ln -s books/history.csv history.csv
expect_exit 0 record
echo '2020-02-02,Acme,sent,,,,,Reminder' >> expected
cmp books/history.csv expected
inode=$(ls -i books/history.csv)
expect_exit 0 record
test "$(ls -i books/history.csv)" = "$inode"

# Forty runs at once, two for each customer, report and record each notice just once.
for n in $(seq 20); do echo "2020-01-01,C$n,invoice,1,5,2020-01-31,,"; done >> history.csv
for n in $(seq 20); do
  record --customer "C$n" > "report-letter-$n" &
  "$PROGRAM" --done Reminder --customer "C$n" --today 2020-02-02 policy.json books/history.csv \
    > "report-done-$n" 2>> refusals &
done
wait
for n in $(seq 20); do test "$(grep -c ",C$n,sent," history.csv)" = 1; done
test "$(cat report-* | grep -c -e Total -e Recorded)" = 20
test -z "$(grep -v "isn't due" refusals)"
