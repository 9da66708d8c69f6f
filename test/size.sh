#!/bin/sh
# Runs a catalog of 50,000 products, all in one category and one group, with the largest baskets.
set -eu

# Each product is 15% off now, and was m% off in month m, for the first $1 months of last year.
# If there's a $2, the 15% is entered a day at a time, from 7 January until that day.
catalog() {
  awk -v n=50000 -v months="$1" -v last="${2:-0}" '
    function skus() {
      printf "\"skus\": ["
      for (i = 0; i < n; i++) printf "%s\"P%d\"", i ? "," : "", i
      printf "]}"
    }
    function offer(dates, percent) {
      printf "{%s, \"terms\": {\"type\": \"percent_off\", \"percent\": %d},", dates, percent
      skus()
    }
    BEGIN {
      printf "{\"date\": \"2027-01-07\", \"lookback_days\": 365,"
      printf "\"checkout\": {\"max_packs\": 100}, \"products\": ["
      for (i = 0; i < n; i++) {
        printf "%s{\"sku\": \"P%d\", \"name\": \"Producto %d\", \"category\": \"Todo\",", i ? "," : "", i, i
        printf "\"contents\": {\"amount\": %d, \"unit\": \"ml\"},", 100 + i
        printf "\"prices\": [{\"from\": \"2026-01-01\", \"price\": %d.99}],", 50 + i % 900
        printf "\"claims\": [{\"type\": \"percent_off\", \"percent\": 15}],"
        printf "\"better_value_than\": [{\"sku\": \"P0\"}]}\n"
      }
      printf "], \"offers\": ["
      offer("\"from\": \"2027-01-01\"" (last ? ", \"until\": \"2027-01-07\"" : ""), 15)
      for (d = last; d > 7; d--) {
        printf ","
        offer(sprintf("\"from\": \"2027-01-%02d\", \"until\": \"2027-01-%02d\"", d, d), 15)
      }
      for (m = 1; m <= months; m++) {
        printf ","
        offer(sprintf("\"from\": \"2026-%02d-01\", \"until\": \"2026-%02d-28\"", m, m), m)
      }
      printf "], \"groups\": [{\"name\": \"Todo\","
      skus()
      print "]}"
    }'
}

check() {
  catalog "$1" > catalog.json
  start=$(date +%s)
  code=0
  "$PROGRAM" catalog.json > out || code=$?
  echo "50,000 products with $1 earlier offers each took $(( $(date +%s) - start )) s"

  [ "$code" = 1 ]
  [ "$(grep -c '^P[0-9]' out)" = 50000 ]
  grep -qF "| Todo: $2 de descuento en cada producto" out
}

check 0 14%
check 12 3%

# Every label, and the group, gives the day of the last of 24 renewals.
catalog 0 31 > catalog.json
[ "$("$PROGRAM" catalog.json | grep -cxF '  | Vigencia hasta el 31/01/2027')" = 50001 ]

# If the last two overlap, every product warns of it, and each "Vigencia" stops short of it.
sed 's/"from": "2027-01-30", "until": "2027-01-30"/"from": "2027-01-30", "until": "2027-01-31"/' \
  catalog.json > clash.json
"$PROGRAM" clash.json > out || [ $? = 1 ]
[ "$(grep -cxF '  | Vigencia hasta el 30/01/2027' out)" = 50001 ]
[ "$(grep -cxF '  warning: two offers will be running on it on 2027-01-31' out)" = 50000 ]

# One group of $1 differently priced products, with $2 for the price of $3, which they may mix.
mixing_catalog() {
  awk -v n="$1" -v buy="$2" -v pay="$3" 'BEGIN {
    for (i = 0; i < n; i++) skus = skus sprintf("%s\"P%d\"", i ? "," : "", i)
    terms = sprintf("{\"type\": \"buy_pay\", \"buy\": %d, \"pay\": %d}", buy, pay)
    printf "{\"date\": \"2027-01-07\", \"checkout\": {\"max_packs\": 100}, \"products\": ["
    for (i = 0; i < n; i++) {
      printf "%s{\"sku\": \"P%d\", \"name\": \"Producto %d\", \"category\": \"Todo\",", i ? "," : "", i, i
      printf "\"contents\": {\"amount\": 100, \"unit\": \"ml\"},"
      printf "\"prices\": [{\"from\": \"2026-01-01\", \"price\": %.2f}]}\n", 50 + i * 7919 % n / 4
    }
    printf "], \"offers\": [{\"skus\": [%s], \"from\": \"2027-01-01\", \"mix\": true, \"terms\": %s}],", skus, terms
    printf "\"groups\": [{\"name\": \"Todo\", \"skus\": [%s], \"mixed_claims\": [%s]}]}\n", skus, terms
  }'
}

check_mixing() {
  mixing_catalog "$1" "$2" "$3" > catalog.json
  start=$(date +%s)
  "$PROGRAM" catalog.json > out
  echo "A $2x$3 across $1 products took $(( $(date +%s) - start )) s"

  grep -qF "| Todo: $2x$3 al combinar $2 piezas; se descuenta lo de menor precio" out
  grep -qF "False claims: 0 of 1" out
}

check_mixing 500 3 2

# These have nearly 50,000,000 mixes, which is the most that are tested.
check_mixing 10000 2 1
check_mixing 8 38 19
