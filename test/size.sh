#!/bin/sh
# Runs a catalog of 50,000 products, all in one category and one group, with the largest baskets.
set -eu

awk -v n=50000 'BEGIN {
  printf "{\"date\": \"2027-01-07\", \"checkout\": {\"max_packs\": 100}, \"products\": ["
  for (i = 0; i < n; i++) {
    printf "%s{\"sku\": \"P%d\", \"name\": \"Producto %d\", \"category\": \"Todo\",", i ? "," : "", i, i
    printf "\"contents\": {\"amount\": %d, \"unit\": \"ml\"},", 100 + i
    printf "\"prices\": [{\"from\": \"2026-01-01\", \"price\": %d.99}],", 50 + i % 900
    printf "\"claims\": [{\"type\": \"percent_off\", \"percent\": 15}],"
    printf "\"better_value_than\": [{\"sku\": \"P0\"}]}\n"
  }
  for (part = 0; part < 2; part++) {
    if (part) printf "], \"groups\": [{\"name\": \"Todo\","
    else printf "], \"offers\": [{\"from\": \"2027-01-01\", \"terms\": {\"type\": \"percent_off\", \"percent\": 15},"
    printf "\"skus\": ["
    for (i = 0; i < n; i++) printf "%s\"P%d\"", i ? "," : "", i
    printf "]}"
  }
  print "]}"
}' > catalog.json

start=$(date +%s)
code=0
"$PROGRAM" catalog.json > out || code=$?
echo "50,000 products took $(( $(date +%s) - start )) s"

[ "$code" = 1 ]
[ "$(grep -c '^P[0-9]' out)" = 50000 ]
grep -qF '| Todo: 14% de descuento en cada producto' out
