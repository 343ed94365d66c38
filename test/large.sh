#!/bin/sh
# Runs the built program, $PROGRAM, on long histories. It runs in an empty folder.
set -eu

cat > policy.json <<'END'
{"ladder": [
  {"name": "Reminder", "action": "letter", "wait_days": 10},
  {"name": "Call", "action": "call", "wait_days": 10}
]}
END

# Writes ten years in which each of $1 customers gets $2 invoices a month, due on the 10th, and a
# reminder on the 12th. They dispute one invoice for a week, and pay on the 20th, except in the last
# month. If $3 is 2, only every second payment names its invoice, and if it's 1, none does.
history() {
  awk -v customers="$1" -v invoices="$2" -v unnamed="${3:-0}" 'BEGIN {
    print "date,customer,event,invoice,amount,due,check,stage"
    for (month = 0; month < 120; month++) for (c = 0; c < customers; c++) {
      m = sprintf("%d-%02d", 2017 + int(month / 12), month % 12 + 1)
      for (i = 0; i < invoices; i++) print m "-01,C" c ",invoice," month "/" i ",100.01," m "-10,,"
      print m "-12,C" c ",sent,,,,,Reminder"
      print m "-13,C" c ",dispute," month "/0,5,,,"
      print m "-19,C" c ",resolved," month "/0,,,,"
      if (month == 119) continue
      for (i = 0; i < invoices; i++) {
        invoice = unnamed && i % unnamed == 0 ? "" : month "/" i
        print m "-20,C" c ",payment," invoice ",100.01,," month ","
      }
    }
  }' > history.csv
}

history 500 4
"$PROGRAM" policy.json history.csv --today 2026-12-31 > out
test "$(grep -c ': Call$' out)" = 500
test "$(grep -c 'Total  *400\.04$' out)" = 500
"$PROGRAM" policy.json history.csv --today 2026-12-31 --aging > out
test "$(grep -c ' 400\.04 .* Call today$' out)" = 500

# If the second stage is a letter, all 500 are printed and recorded, and only once.
sed 's/"action": "call"/"action": "letter", "text": ["{invoices}"]/' policy.json > worded.json
"$PROGRAM" worded.json history.csv --today 2026-12-31 --letters --record > out
"$PROGRAM" worded.json history.csv --today 2026-12-31 --letters --record >> out
test "$(grep -c 'Total  *400\.04$' out)" = 500
test "$(grep -c '^2026-12-31,C[0-9]*,sent,,,,,Call$' history.csv)" = 500

# If we're closed on weekends and for all of 2027 to 2036, each letter gives the next open day, and
# the ladder doesn't end until that has passed.
history 500 4
dates=$(awk 'BEGIN {
  split("31 28 31 30 31 30 31 31 30 31 30 31", days)
  for (y = 2027; y <= 2036; y++) for (m = 1; m <= 12; m++) {
    for (d = 1; d <= days[m] + (m == 2 && y % 4 == 0); d++) printf "\"%d-%02d-%02d\", ", y, m, d
  }
}')
{
  echo "{\"closed_days\": [$dates \"Saturday\", \"Sunday\"],"
  sed -e '1s/^{//' -e 's/"{invoices}"/&, "Pay by {pay_by}."/' worded.json
} > closed.json
"$PROGRAM" closed.json history.csv --today 2026-12-31 --letters --record > out
test "$(grep -c '^Pay by 2037-01-01\.$' out)" = 500
"$PROGRAM" closed.json history.csv --today 2037-01-01 --aging > out
test "$(grep -c ' wait 1 more day$' out)" = 500

for unnamed in 0 1 2; do
  history 1 1000 "$unnamed"
  "$PROGRAM" policy.json history.csv --today 2026-12-31 > out
  grep -q '^C0: Call$' out
  grep -q 'Total  *100,010\.00$' out
done

# The very first check bounces. Every later one stays where it was, so just its invoices come back.
echo '2026-12-30,C0,bounce,,,,0,' >> history.csv
"$PROGRAM" policy.json history.csv --today 2026-12-31 > out
test "$(grep -c '^  0/.* 100\.01$' out)" = 1000
grep -q 'Total  *200,020\.00$' out

# A paused invoice stays open for ten years, while all the unnamed money goes past it.
sed 's/^{"ladder"/{"dispute_pauses": "invoice", "ladder"/' policy.json > pausing.json
history 1 1000 1
echo '2016-12-01,C0,invoice,paused,1000.00,2016-12-10,,' >> history.csv
echo '2016-12-02,C0,dispute,paused,0.01,,,' >> history.csv
"$PROGRAM" pausing.json history.csv --today 2026-12-31 --aging > out
grep -q ' 100,010\.00 .* 999\.99 .* Call today$' out

# Each month for ten years, a hold for 1,000 invoices is lifted once a check has paid all but two.
# One of those stays in dispute, and the other is let off. Then the last check bounces.
sed 's/"Call", "action": "call"/"Hold", "action": "hold"/' policy.json > holding.json
awk 'BEGIN {
  print "date,customer,event,invoice,amount,due,check,stage"
  for (month = 0; month < 120; month++) {
    m = sprintf("%d-%02d", 2017 + int(month / 12), month % 12 + 1)
    for (i = 0; i < 1000; i++) print m "-01,C0,invoice," month "/" i ",100," m "-01,,"
    print m "-02,C0,sent,,,,,Reminder"
    print m "-12,C0,sent,,,,,Hold"
    print m "-13,C0,dispute," month "/0,,,,"
    for (i = 2; i < 1000; i++) print m "-13,C0,payment," month "/" i ",100,," month ","
    print m "-13,C0,released,,,,,"
    if (month < 119) print m "-25,C0,payment," month "/1,100,,,"
  }
  print "2026-12-15,C0,bounce,,,,119,"
}' > history.csv
"$PROGRAM" holding.json history.csv --today 2026-12-15 > out
grep -q '^C0: Hold$' out
grep -q 'Total  *99,900\.00$' out
test "$(grep -c '^C0: invoice .* has been in dispute since ' out)" = 119
