#!/bin/sh
# Runs large books through the built program, and adds up what it prints.
set -eu

# Prints the total of a JSON revision's charges and catch-ups, in cents.
total_cents() {
  awk '/"(charge|amount)":/ { gsub(/[.,]/, "", $2); total += $2 } END { printf "%.0f\n", total }'
}

# Prints what a JSON journal credits to accumulated depreciation, less what it debits, in cents.
accumulated_cents() {
  awk '/"account":/ { is_wanted = /accumulated/ }
    is_wanted && /"(debit|credit)":/ { gsub(/[.,]/, "", $2); total += /credit/ ? $2 : -$2 }
    END { printf "%.0f\n", total }'
}

expect_equal() {
  [ "$1" = "$2" ] || { echo "expected $2, but got $1"; exit 1; }
}

policy='"policy": {"materiality": 5, "supplier_credits": {"correct_within_months": 12}}'

# 10,000 assets, each with a year of postings, a credit and a longer life.
awk -v policy="$policy" 'BEGIN {
  split("straight_line sum_of_years_digits declining_150 double_declining", methods)
  printf "{\"closed_through\": \"2026-12\", %s, \"assets\": [", policy
  for (i = 0; i < 10000; i++) {
    printf "%s{\"id\": \"%d\", \"components\": [{\"id\": \"c\", \"terms\": {", (i ? "," : ""), i
    printf "\"cost\": 9000.01, \"salvage\": 500, \"start\": \"2026-01\", \"life_months\": 60,"
    printf "\"method\": \"%s\"}, \"posted\": [", methods[i % 4 + 1]
    for (m = 1; m <= 12; m++) printf "%s{\"month\": \"2026-%02d\", \"amount\": 100}", (m > 1 ? "," : ""), m
    print "]}]}"
  }
  printf "], \"events\": ["
  for (i = 0; i < 10000; i++) {
    about = sprintf("\"asset\": \"%d\", \"component\": \"c\"", i)
    printf "%s{\"id\": \"credit %d\", %s, \"month\": \"2026-11\",", (i ? "," : ""), i, about
    printf "\"change\": {\"type\": \"supplier_credit\", \"amount\": 300}},"
    printf "{\"id\": \"life %d\", %s, \"month\": \"2027-06\",", i, about
    print "\"change\": {\"type\": \"estimate\", \"life_months\": 96}}"
  }
  print "]}"
}' > wide.json
"$PROGRAM" wide.json --format json > wide.out
expect_equal "$(total_cents < wide.out)" $((10000 * (900001 - 50000 - 30000 - 120000)))
"$PROGRAM" wide.json > wide.txt
expect_equal "$(grep -c 'corrects history  the error is material' wide.txt)" 20000

# Closing it, and then revising the next book, comes to the same.
sed 's/"materiality"/"year_starts": 1, &/' wide.json > years.json
closed=$("$PROGRAM" years.json --close 2027-12 --format json | accumulated_cents)
"$PROGRAM" years.json --close 2027-12 --format book > next.json
left=$("$PROGRAM" next.json --format json | total_cents)
expect_equal $((closed + left)) "$(total_cents < wide.out)"
expect_equal "$("$PROGRAM" years.json --close 2027-12 | grep -c 'catch-up .* retained earnings')" 10000

# Merged, each component has two totals in the year and one at its end, and the journals agree.
sed 's/"materiality"/"merge_postings": true, &/' years.json > merging.json
"$PROGRAM" merging.json --close 2027-06 --format book > june.json
expect_equal "$(grep -c '"earlier_years"' june.json)" 20000
first=$("$PROGRAM" merging.json --close 2027-06 --format json | accumulated_cents)
second=$("$PROGRAM" june.json --close 2027-12 --format json | accumulated_cents)
expect_equal $((first + second)) "$closed"
expect_equal "$("$PROGRAM" june.json --close 2031-12 --format book | grep -c '"earlier_years"')" 10000

# One component whose life is the whole calendar, with a credit every 100 years.
awk -v policy="$policy" 'BEGIN {
  printf "{\"closed_through\": \"0000-01\", %s, \"assets\": [{\"id\": \"a\", \"components\": [", policy
  printf "{\"id\": \"c\", \"terms\": {\"cost\": 1000000000, \"start\": \"0000-01\","
  printf "\"life_months\": 120000, \"method\": \"sum_of_years_digits\"}}]}], \"events\": ["
  for (i = 0; i < 100; i++) {
    printf "%s{\"id\": \"%d\", \"asset\": \"a\", \"component\": \"c\",", (i ? "," : ""), i
    printf "\"month\": \"%02d99-12\", \"change\": {\"type\": \"supplier_credit\", \"amount\": 1}}", i
  }
  print "]}"
}' > long.json
"$PROGRAM" long.json --format json > long.out
expect_equal "$(total_cents < long.out)" $(((1000000000 - 100) * 100))
expect_equal "$("$PROGRAM" long.json --close 9999-12 --format json | accumulated_cents)" \
  "$(total_cents < long.out)"
sed 's/"materiality"/"merge_postings": true, "year_starts": 1, &/' long.json > merging.json
expect_equal "$("$PROGRAM" merging.json --close 9999-06 --format book | grep -c '"earlier_years"')" 2
