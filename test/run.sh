#!/bin/sh
# Runs the built program, $PROGRAM, on the examples, a bad case, a full disk and very long histories.
set -e

example="$(dirname "$0")/../examples/case.json"
"$PROGRAM" "$example" > out
test "$(grep '^Job' out | tr '\n' ';')" = \
  "Job 1: VERIFIED;Job 2: MINOR DIFFERENCE;Job 3: MAJOR DIFFERENCE;Job 4: UNVERIFIED;"
"$PROGRAM" --json < "$example" | grep -qF '"grade": "major_difference"'
"$PROGRAM" "$(dirname "$0")/../examples/screening.json" > out
grep -qx '  2025-07 to 2025-10  4 months   gap, open' out

code=0
head -c 200 "$example" | "$PROGRAM" > out 2> err || code=$?
test "$code" = 2
test ! -s out
test -s err

# A report that can't be written.
cat > promoted.json << 'JSON'
{"stated_on": "2027-01",
 "jobs": [{"employer": "Acme", "title": "Clerk", "start": "2015-03", "end": "2018-06"},
          {"employer": "Acme", "title": "Manager", "start": "2018-07", "end": "2021-01"}],
 "replies": [{"employer": "Acme", "outcome": "confirmed", "title": "Manager",
              "start": "2015-03", "end": "2021-01"}]}
JSON
code=0
"$PROGRAM" promoted.json > /dev/full 2> err || code=$?
test "$code" = 3
grep -qF 'the output is incomplete' err

# 2,000 jobs of a year each at one company, with two records for every job.
awk 'BEGIN {
  printf "{\"stated_on\": \"9000\", \"jobs\": ["
  for (year = 1000; year < 3000; year++)
    printf "%s{\"employer\": \"Acme\", \"title\": \"Clerk\", \"start\": \"%d\", \"end\": \"%d\"}",
      (year > 1000 ? "," : ""), year, year
  printf "], \"replies\": [{\"employer\": \"Globex\", \"outcome\": \"declined\"}"
  record = ",{\"employer\": \"Acme\", \"outcome\": \"confirmed\", \"start\": \"%d-%s\", \"end\": \"%d-%s\"}"
  for (year = 1000; year < 3000; year++) {
    printf record, year, "01", year, "06"
    printf record, year, "07", year, "12"
  }
  print "]}"
}' > long.json
"$PROGRAM" long.json > out
test "$(tail -n 1 out)" = \
  "2,000 jobs: 2,000 verified, 0 minor difference, 0 major difference, 0 unverified. 1 unmatched reply."

# The same jobs and then a promotion, all shared by one record that has no end.
sed 's/\], "replies".*//' long.json > shared.json
cat >> shared.json << 'JSON'
, {"employer": "Acme", "title": "Manager", "start": "3000", "end": "present"}],
"replies": [{"employer": "Acme", "outcome": "confirmed", "title": "Manager", "start": "1000"}]}
JSON
"$PROGRAM" shared.json > out
test "$(grep -c 'Reply 1: Acme, Manager, from 1000$' out)" = 2001
test "$(tail -n 1 out)" = \
  "2,001 jobs: 0 verified, 0 minor difference, 0 major difference, 2,001 unverified. 0 unmatched replies."

# The long history again with a false title on every job, which no year may excuse.
sed 's/"outcome": "confirmed"/&, "title": "Porter"/g' long.json > titles.json
"$PROGRAM" titles.json > out
test "$(tail -n 1 out)" = \
  "2,000 jobs: 0 verified, 2,000 minor difference, 0 major difference, 0 unverified. 1 unmatched reply."

# The longest screening period over that history, with an explanation for each of its 2,000 years.
sed 's/"9000"/"3009-12"/; s/}$//' long.json > screened.json
awk 'BEGIN {
  printf ", \"screening\": {\"months\": 600, \"explanations\": ["
  for (year = 1005; year < 3005; year++)
    printf "%s{\"reason\": \"Travel\", \"start\": \"%d\", \"end\": \"%d\"}",
      (year > 1005 ? "," : ""), year, year
  print "]}}"
}' >> screened.json
"$PROGRAM" screened.json > out
grep -qx 'Screening 2960-01 to 3009-12: INCOMPLETE' out
test "$(tail -n 3 out | head -n 1)" = \
  "  Months: 480 confirmed, 0 disputed, 0 unconfirmed, 0 unstated, 60 explained, 0 unclear, 60 gap."

# The long history with a promotion in each job's seventh month, so that every title is too brief.
sed 's/"start": "\([0-9]*\)", "end": "[0-9]*"}/"start": "\1-01", "end": "\1-12"}/g
  s/"start": "[0-9]*-01", "end": "[0-9]*-06"/&, "title": "Porter"/g
  s/"start": "[0-9]*-07"/&, "title": "Clerk"/g
  s/}$/, "tolerances": {"title_months": 7}}/' long.json > brief.json
"$PROGRAM" brief.json > out
test "$(grep -c 'Porter, then Clerk  minor: held for 6 months$' out)" = 2000

# Those titles again, with the earlier ones withheld, which verifies none of them.
sed 's/"Porter"/"Withheld"/g' brief.json > withheld.json
"$PROGRAM" withheld.json > out
test "$(grep -c 'unconfirmed: another record leaves the title out$' out)" = 2000

# 2,000 placements that the agency denies, though it has the candidate on its books for each.
awk 'BEGIN {
  dates = "\"start\": \"%d-01\", \"end\": \"%d-12\"}"
  printf "{\"stated_on\": \"9000\", \"jobs\": ["
  for (year = 1000; year < 3000; year++)
    printf "%s{\"employer\": \"Shop %d\", \"agency\": \"Hays\", \"title\": \"Clerk\", " dates,
      (year > 1000 ? "," : ""), year, year, year
  printf "], \"replies\": ["
  for (year = 1000; year < 3000; year++) {
    printf "%s{\"employer\": \"Hays\", \"outcome\": \"confirmed\", " dates,
      (year > 1000 ? "," : ""), year, year
    printf ",{\"employer\": \"Hays\", \"client\": \"Shop %d\", \"outcome\": \"no_record\", " dates,
      year, year, year
  }
  print "]}"
}' > denied.json
"$PROGRAM" denied.json > out
test "$(tail -n 1 out)" = \
  "2,000 jobs: 0 verified, 0 minor difference, 2,000 major difference, 0 unverified. 2,000 unmatched replies."

# One job that takes in the whole calendar, with another title in every second year's record.
awk 'BEGIN {
  printf "{\"stated_on\": \"9999-12\", \"tolerances\": {\"title_months\": 60001}, \"jobs\": ["
  printf "{\"employer\": \"Acme\", \"title\": \"Clerk\", \"start\": \"0000-01\", \"end\": \"present\"}"
  printf "], \"replies\": ["
  record = "%s{\"employer\": \"Acme\", \"outcome\": \"confirmed\", \"title\": \"%s\", "
  for (year = 0; year < 10000; year++)
    printf record "\"start\": \"%04d-01\", \"end\": \"%04d-12\"}",
      (year > 0 ? "," : ""), (year % 2 ? "Clerk" : "Porter"), year, year
  print "]}"
}' > calendar.json
"$PROGRAM" calendar.json > out
grep -q 'Porter, then Clerk  minor: held for 60,000 months$' out

# An unanswered second job beside that one, whose 10,000 records all match it together.
second='{"employer": "Acme", "title": "Tutor", "start": "5000-01", "end": "5000-12"}'
sed "s/\"jobs\": \[/&$second,/" calendar.json > second.json
"$PROGRAM" second.json > out
grep -qx 'Job 1: UNVERIFIED' out
