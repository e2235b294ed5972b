#!/bin/sh
# Runs the commands on 50,000 products with pack sizes.
set -eu

# By its title the first product is the cheapest, and by its pack size the last is.
awk 'BEGIN {
  print "id,title,price,pack_size"
  for (i = 0; i < 49999; i++) printf "p%d,Nuts %dg,9.99,2 x %dml\n", i, 50000 - i, 1 + i % 900
  print "winner,Nuts 1g,9.99,50L"
}' > sized.csv

"$PROGRAM" labels sized.csv > out
test "$(grep -c ' now .*/L .*»]$' out)" -eq 50000
"$PROGRAM" changes --top 1 sized.csv > out
grep -q '^loses  p0 ' out
grep -q '^gains  winner ' out
