#!/bin/sh
# Runs the built program on a large studio: 5,000 seats, and a million events over ten months.
set -eu

here=$(cd "$(dirname "$0")" && pwd)
scratch=$(mktemp -d)
trap 'rm -rf "$scratch"' EXIT
cd "$scratch"

awk -v policy='{"nightly_capacity":2000000,"fade_percent":5}' -v share_step=1 \
  -f "$here/large-studio.awk" > studio.json

awk 'BEGIN {
  srand(1)
  print "date,event,who,units,deadline"
  for (i = 0; i < 1000000; i++) {
    month = 1 + int(rand() * 10); day = 1 + int(rand() * 28)
    team = sprintf("s%d/d%d", rand() * 10, rand() * 10)
    printf "2027-%02d-%02d,", month, day
    if (i % 1000 == 0) printf "boost,%s,90000,2027-%02d-%02d\n", team, month + 1, day
    else printf "%s,%s/p%d,%d,\n", i % 7 == 0 ? "killed" : i % 7 == 1 ? "lent" : "job", team, rand() * 50, rand() * 2000
  }
}' > events.csv

"$PROGRAM" studio.json events.csv > report
test "$(wc -l < report)" -eq 5113
grep -q throttled report

# Each printed team total is the sum of the rows printed below it.
check_sums() {
  tail -n +4 "$1" | sed 's/in credit/in_credit/; s/,//g' | awk '
    /^s/ { show = $1; gap[show] += $3 }
    /^  d/ { team = show "/" $1; gap[show] -= $3; gap[team] += $3 }
    /^    / { gap[team] -= $3 }
    END { for (name in gap) if (gap[name] != 0) { print name " is off by " gap[name]; exit 1 } }'
}

check_sums report

# Killed jobs cost nothing.
grep -v killed events.csv | "$PROGRAM" studio.json - | cmp - report

# By the end of the calendar, everything has been repaid and has faded.
"$PROGRAM" studio.json events.csv --on 9999-12-31 > last
test "$(grep -cE ' normal +0 +0 +[0-9,]+ +0$' last)" -eq 5110

# Now with 5,000 changes. Each of 1,000 people leaves and is back the next day, with a newcomer.
awk 'BEGIN {
  srand(2)
  for (i = 0; i < 1000; i++) {
    month = 2 + int(rand() * 9); day = 1 + int(rand() * 27)
    team = sprintf("s%d/d%d", i % 10, i / 10 % 10)
    today = sprintf("2027-%02d-%02d", month, day); tomorrow = sprintf("2027-%02d-%02d", month, day + 1)
    printf "%s,leave,%s/p%d,,\n%s,join,%s/p%d,2,\n", today, team, i / 100, tomorrow, team, i / 100
    printf "%s,join,%s/new%d,1,\n", tomorrow, team, i
    printf "%s,share,%s,%d,\n", today, i % 2 ? team : "s" i % 10, 1 + rand() * 9
    printf "%s,capacity,,%d,\n", today, 1000000 + rand() * 2000000
  }
}' | cat events.csv - > changes.csv

timeout 60 "$PROGRAM" studio.json changes.csv > report
test "$(wc -l < report)" -eq 6113
check_sums report

# The changes leave earlier days alone.
"$PROGRAM" studio.json events.csv --on 2027-01-31 > january
"$PROGRAM" studio.json changes.csv --on 2027-01-31 | cmp - january

# Now every team's boosts are extended each month from February on, until the end of the year.
awk 'BEGIN {
  for (i = 0; i < 100; i++) {
    team = sprintf("s%d/d%d", i % 10, i / 10)
    printf "2027-02-01,boost,%s,0,2027-02-01\n", team
    for (month = 2; month < 12; month++)
      printf "2027-%02d-01,extend,%s,,2027-%02d-01\n", month, team, month + 1
  }
}' | cat events.csv - > extensions.csv

timeout 60 "$PROGRAM" studio.json extensions.csv > report
check_sums report

# Without them some would be repaying by now. With them, no deadline has passed.
"$PROGRAM" studio.json events.csv | grep -q repaying
test "$(grep -c repaying report)" -eq 0
"$PROGRAM" studio.json extensions.csv --on 2027-01-31 | cmp - january
