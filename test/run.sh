#!/bin/sh
# Runs the built program, $PROGRAM, on the example school. It starts in an empty folder.
set -e

cp "$(dirname "$0")/../example/catalog.json" .

# Runs the program, and checks its exit code and one piece of what it prints.
expect() {
  expected_code=$1
  expected_text=$2
  shift 2
  code=0
  "$PROGRAM" "$@" > out 2>&1 || code=$?
  if [ "$code" != "$expected_code" ] || ! grep -qF -- "$expected_text" out; then
    echo "$*: expected exit code $expected_code and '$expected_text', but got $code: $(cat out)"
    exit 1
  fi
}

expect 0 usage --help
expect 0 'correct TRAINEE SESSION' --help
expect 0 '6 skills and 11 exercises' check
expect 2 'no such file or folder' check --school nowhere

expect 0 'Enrolled ann' enroll ann
expect 0 "B1 on $(date +%Y-)" record ann B1 pass

# Twenty instructors at once. Every session has to be kept, with a number of its own.
for _ in $(seq 20); do "$PROGRAM" record ann B4 fail --again > /dev/null & done
wait
[ "$("$PROGRAM" history ann | grep '^session' | cut -d: -f1 | sort -u | wc -l)" -eq 21 ]

# A school may link to a catalog and to records that are kept elsewhere. Naming its folder has to
# work as running in it does.
mkdir linked
ln -s ../catalog.json ../trainees linked
(cd linked && expect 0 'Recorded session 22' record ann B2 pass)
expect 0 'Recorded session 23' record ann B3 pass --school linked
expect 0 'Enrolled bob' enroll bob --school linked
expect 0 'No sessions yet' history bob

# The limits also have to let the first enrollment make trainees/.
mkdir fresh
cp catalog.json fresh
expect 0 'Enrolled cy' enroll cy --school "$PWD/fresh/"
