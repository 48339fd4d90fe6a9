#!/bin/sh
# Tests the output and exit codes of the built program, $PROGRAM. It runs in an empty folder.
set -eu

# Runs a command, saves what it prints in the files out and err, and checks its exit code.
expect_exit() {
  expected_code=$1
  shift
  code=0
  "$@" > out 2> err || code=$?
  if [ "$code" != "$expected_code" ]; then
    echo "$*: expected exit code $expected_code, but got $code: $(cat err)"
    exit 1
  fi
}

expect_text() {
  grep -qF -- "$2" "$1" || { echo "expected '$2' in $1, but got: $(cat "$1")"; exit 1; }
}

printf 'Zo\353\n' > latin1.csv
expect_exit 2 "$PROGRAM" decide latin1.csv
expect_text err "aren't UTF-8"

expect_exit 0 "$PROGRAM" --help
expect_text out usage

# Without its Go half, the built program could print none of this.
expect_exit 1 "$PROGRAM" compare
expect_text out 'locked out'
expect_text out 'was on hold for 14-late_hold'

# A large employer's worth of careers.
"$PROGRAM" invent --careers 14000 > many.csv
expect_exit 1 "$PROGRAM" compare many.csv
expect_text out 'of 15000 people'
expect_text out '3000  locked out'
expect_exit 0 "$PROGRAM" decide many.csv

# Every one of the 1,000 who come back after deletion has the username that they had before.
awk '$5 == "(new)" { if ($2 in had) print ($3 == had[$2] ? "same" : "other"); had[$2] = $3 }' out |
  uniq -c > returners
expect_exit 0 grep -x ' *1000 same' returners
expect_exit 1 grep other returners

# The plan is about just the people whom decide lists on the day.
expect_exit 0 "$PROGRAM" decide many.csv --changeover 2027-01-01
awk '$1 == "2027-01-01" { print $2 }' out | sort > decided
expect_exit 0 "$PROGRAM" plan many.csv --changeover 2027-01-01
expect_text out 'Accounts to change'
awk '/^[a-z]/ { print $2 }' out | sort | cmp - decided
expect_exit 0 "$PROGRAM" compare many.csv --changeover 2027-01-01 --until 2026-12-31

# Names with no Latin letters all compete for "user". This takes a second or two.
awk 'BEGIN {
  print "received,written,person,record,kind,first,last,name"
  for (n = 1; n <= 5000; n++)
    print "2026-01-01,2026-01-01,p" n ",E,engagement,2026-01-01,,Γιώργος Παπαδόπουλος " n
}' > greek.csv
expect_exit 0 timeout 40 "$PROGRAM" compare greek.csv
expect_text out 'No differences for 5000 people.'

# Newcomers get past all of those names, once they're inherited.
sed '1d; s/2026-/2027-/g; s/,p/,q/' greek.csv | cat greek.csv - > newcomers.csv
expect_exit 0 timeout 40 "$PROGRAM" plan newcomers.csv --changeover 2027-01-01
expect_text out 'open    q5000   no account  user10000 active'

# Newcomers who were heard of first get past the names of 50,000 who return on the same day.
awk 'BEGIN {
  print "received,written,person,record,kind,first,last,name"
  for (n = 1; n <= 50000; n++) {
    print "2026-01-01,2026-01-01,new" n ",E,engagement,2028-01-01,,Jo Smith"
    print "2026-01-02,2026-01-02,back" n ",E,engagement,2026-01-02,2026-01-02,Jo Smith"
    print "2028-01-01,2028-01-01,back" n ",F,engagement,2028-01-01,,Jo Smith"
  }
}' > same_day.csv
expect_exit 0 timeout 40 "$PROGRAM" decide same_day.csv
expect_text out '2028-01-01  new1       jsmith50001   active (new)'
expect_text out '2028-01-01  back50000  jsmith50000   active (new)'

# Warnings change neither the output nor the exit code, even if nobody reads them to the end.
awk 'BEGIN {
  print "received,written,person,record,kind,first,last,name"
  for (n = 1; n <= 50000; n++) print "2026-01-01,2026-01-01,p" n ",E,withdrawal,,,"
}' > withdrawals.csv
expect_exit 0 "$PROGRAM" compare withdrawals.csv
expect_text err 'line 50001: the withdrawal of E for p50000 cancels nothing'
{ "$PROGRAM" compare withdrawals.csv 2>&1 > out && echo 'exit 0' >> out; } | head -n 1 > err
expect_text out 'No differences for 50000 people.'
expect_text out 'exit 0'
