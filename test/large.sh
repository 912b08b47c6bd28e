#!/bin/sh
# Runs every command on a school that's far larger than a real one: 200 skills, 2,000 exercises of
# five skills each, and a trainee with 20,000 sessions over 12 years.
set -e

mkdir trainees
awk 'function skill(exercise, k) { return "\"s" (exercise + k * 37) % 200 "\"" }
BEGIN {
  out = "catalog.json"
  printf "{\"successes\": 20, \"skills\": [" > out
  for (s = 0; s < 200; s++) printf "%s{\"id\": \"s%d\", \"title\": \"Skill\"}", (s ? "," : ""), s > out
  printf "], \"exercises\": [" > out
  for (e = 0; e < 2000; e++) {
    printf "%s{\"id\": \"e%d\", \"title\": \"Drill\", \"traffic\": \"moderate\", \"skills\": [", (e ? "," : ""), e > out
    for (k = 0; k < 5; k++) printf "%s%s", (k ? "," : ""), skill(e, k) > out
    printf "]}" > out
  }
  print "]}" > out

  out = "trainees/ann.json"
  printf "{\"estimates\": {}, \"sign_offs\": {}, \"last_number\": 20000, \"sessions\": [" > out
  for (n = 0; n < 20000; n++) {
    e = n % 2000
    d = int(n / 5)
    date = sprintf("%d-%02d-%02d", 2015 + int(d / 336), 1 + int(d / 28) % 12, 1 + d % 28)
    printf "%s{\"number\": %d, \"date\": \"%s\", \"exercise\": \"e%d\", ", (n ? "," : ""), n + 1, date, e > out
    printf "\"traffic\": \"moderate\", \"findings\": {" > out
    for (k = 0; k < 5; k++) printf "%s%s: {\"mark\": \"pass\"}", (k ? "," : ""), skill(e, k) > out
    printf "}}" > out
  }
  print "]}" > out
}'

# Runs a command, and checks one piece of what it prints.
expect() {
  expected_text=$1
  shift
  "$PROGRAM" --today 2027-01-08 "$@" > out
  grep -qF -- "$expected_text" out || { echo "$*: expected '$expected_text' in: $(head out)"; exit 1; }
}

expect '200 skills and 2,000 exercises' check
expect 'Recorded session 20001' record ann e0 pass
expect 'Recorded session 20002' record ann e1 fail
expect 'to isolate' next ann
expect '20 of 20' status ann
expect 'Signed off s0' sign-off ann s0 --by Ruiz
# The sign-off rests on this session.
expect 'Corrected session 201: e200 on 2014-12-31, light' correct ann 201 --date 2014-12-31 --traffic light
expect 'Withdrew' withdraw ann s0
expect 'Removed session 1:' remove ann 1
expect 'session 20002' history ann

# The same school with a standard, which every skill lacks at first, and then has.
with_standard() {
  sed "s/^{/{\"standard\": {\"traffic\": \"$1\", \"successes\": 20}, /" plain.json > catalog.json
}

sed 's/"moderate"/"heavy"/g' catalog.json > plain.json
with_standard heavy
expect '200 skills and 2,000 exercises' check
expect 'needs 20 more successes in heavy traffic' status ann
expect 'of 20 in heavy traffic.' record ann e2 pass
with_standard moderate
expect '; in moderate or heavy traffic, ' next ann
expect 'Signed off s0' sign-off ann s0 --by Ruiz

# A second shared failure makes e1 inconclusive, and passes then put its skills forward again.
expect 'to isolate' record ann e1 fail --again
expect 'Recorded session 20005' record ann e1 pass --again
expect ': 2, the latest on 2027-01-08' record ann e1 pass --again
