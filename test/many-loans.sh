#!/bin/sh
# Many loans and a long repayment mustn't make a report slow. This takes about 20 seconds.
set -eu

here=$(cd "$(dirname "$0")" && pwd)
scratch=$(mktemp -d)
trap 'rm -rf "$scratch"' EXIT
cd "$scratch"

awk -v policy='{"nightly_capacity":500000,"fade_percent":1,"repay_days":3650}' -v share_step=0 \
  -f "$here/large-studio.awk" > studio.json

# The limit is in seconds of processor time, since other scripts run beside this one.
report_within() { (ulimit -t "$1"; shift; exec "$PROGRAM" studio.json "$@"); }

# Day 0 is 2027-01-01.
calendar='function date(day,  year, month, days) {
  for (year = 2027; ; year++) for (month = 1; month <= 12; month++) {
    days = month == 2 ? 28 + (year % 4 == 0) : 30 + (month + (month > 7)) % 2
    if (day < days) return sprintf("%d-%02d-%02d", year, month, day + 1)
    day -= days
  }
}'

# Everyone renders on each of 200 days, and each show has a boost of its own for all but the last.
awk "$calendar"'BEGIN {
  print "date,event,who,units,deadline"
  for (day = 0; day < 200; day++) {
    today = date(day)
    for (s = 0; s < 10 && day < 199; s++) printf "%s,boost,s%d,10000000,%s\n", today, s, today
    for (p = 0; p < 5000; p++) printf "%s,job,s%d/d%d/p%d,1000,\n", today, p / 500, p / 50 % 10, p % 50
  }
}' > events.csv

report_within 15 events.csv > report
grep -q '^Standings on 2027-07-19$' report
row=' throttled +10,900 +0 +10,000 +169,663 +2027-07-28, for good 2037-06-27$'
test "$(grep -cE "^    p[0-9]+ +$row" report)" -eq 5000

# Nor may the time be loans times days in any other way. The report can be ten years off...
report_within 15 events.csv --on 2037-07-15 > report
test "$(grep -cE '^    p[0-9]+ +[a-z]+ +[0-9,]+ +0 +10,000 +0$' report)" -eq 5000

# ...or the log can run on for those years, a day at a time, which has to give the same report.
awk "$calendar"'BEGIN {
  for (day = 200; day <= 3848; day++) printf "%s,job,s0/d0/p0,0,\n", date(day)
}' | cat events.csv - > daily.csv

report_within 40 daily.csv | cmp - report

# A few people can have thousands of loans each, of uneven sizes.
awk "$calendar"'BEGIN {
  srand(1)
  print "date,event,who,units,deadline"
  for (day = 0; day < 2000; day++) {
    today = date(day)
    printf "%s,boost,s0,10000000,%s\n", today, today
    for (p = 0; p < 100; p++) printf "%s,job,s0/d%d/p%d,%d,\n", today, p / 50, p % 50, 12000 + rand() * 9000
  }
  printf "%s,job,s0/d0/p0,1,\n", date(day)
}' > uneven.csv

report_within 15 uneven.csv > report
test "$(grep -cE '^    p[0-9]+ +throttled' report)" -eq 100
