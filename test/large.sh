#!/bin/sh
# Runs the commands on 50,000 products, on 100,000 in 5,000 categories, and on titles with thousands
# of digits or phrases.
set -eu

awk 'BEGIN {
  print "id,title,price"
  for (i = 0; i < 50000; i++) printf "p%d,Nuts No. %d %d x %dg + 10%% free,%d.99\n", i, i, 1 + i % 12, 50 + i % 900, 20 + i % 37
  print "winner,Nuts 2 x 25000g,1.00"
}' > many.csv

"$PROGRAM" labels many.csv > out
test "$(wc -l < out)" -eq 100003
"$PROGRAM" rank --top 1 many.csv > out
test "$(grep -c 'best value' out)" -eq 1
grep -q 'best value .* winner ' out
"$PROGRAM" changes many.csv > out
grep -q '^gains  winner ' out
"$PROGRAM" rows --top 1 many.csv > out
test "$(tail -n +2 out)" = ',weight,1,winner,$1.00,2.0¢/kg'

# Each category has 19 weights, of which the last is the cheapest, and a volume.
awk 'BEGIN {
  print "id,title,price,category"
  for (i = 0; i < 100000; i++) printf "p%d,Nuts 2 x %d%s,9.99,Aisle %d > Shelf %d\n", i, 50 + i / 5000, i < 5000 ? "ml" : "g", i % 50, i % 5000
}' > aisles.csv

"$PROGRAM" rank --by-category aisles.csv > out
test "$(grep -c ' by weight$' out)" -eq 5000
test "$(grep -c 'best value' out)" -eq 15000
test "$(grep -c '^other measure' out)" -eq 5000
"$PROGRAM" changes --by-category aisles.csv > out
test "$(grep -c 'by weight: 3 in, 3 out, 0 kept$' out)" -eq 5000
test "$(grep -c 'by volume: 0 in, 1 out, 0 kept$' out)" -eq 5000
"$PROGRAM" rows --by-category aisles.csv > out
test "$(wc -l < out)" -eq 15001
grep -q '^Aisle 49 > Shelf 4999,weight,1,p99999,' out

awk 'function repeat(text, n) { while (n-- > 0) printf "%s", text }
BEGIN {
  print "id,title,price"
  printf "huge,"; repeat("9", 4900); print "g,1"
  printf "precise,9."; repeat("9", 4900); print "g,1"
  printf "countless,"; repeat("9", 4900); print " ct,1"
  printf "tiny,0."; repeat("0", 4900); print "1g,1"
  printf "chain,"; repeat("2 x ", 25000); print ",1"
  printf "bonuses,"; repeat("5g ", 2000); repeat("+ 1% free ", 2000); print ",1"
  printf "liners,40 Bin Liners "; repeat("30-50L ", 10000); print ",1"
  printf "bars,12 ct "; repeat("(1g fat) 12 ct 2g sugar; ", 4000); print ",1"
  printf "mix,1L makes "; repeat("2 x ", 5000); repeat("4-5L makes ", 5000); print ",1"
  printf "cola,"; repeat("six pack 6-2L bottles; ", 4000); print ",1"
}' > long.csv

"$PROGRAM" rank long.csv > out
grep -q '^unclear pack .* huge ' out
grep -q '^ *1 .* precise ' out
grep -q '^ *2 .* tiny ' out
grep -q '^no quantity .* chain ' out
grep -q '^unclear pack .* bonuses ' out
grep -q '^ *1 .* each .* countless ' out
grep -q '^ *2 .* each .* liners ' out
grep -q '^ *3 .* each .* bars ' out
grep -q '^ *1 .*/L .* cola ' out
grep -q '^ *2 .*/L .* mix ' out

# Each of these titles is rewritten, or read more than once.
awk 'function row(id, text, n) { printf "%s,", id; for (n = 0; n < 4000; n++) printf "%s", text; print ",1" }
BEGIN {
  print "id,title,price"
  row("sides", "10 3/16 x ")
  row("codes", "1 kg-2 kg ")
  row("models", "330ML X24 ")
  row("gifts", "5g + 9 free ")
  row("totals", "3 x 56 wipes (Pack of 3) 168 ct total; ")
}' > reread.csv

"$PROGRAM" rank reread.csv > out
grep -q '^no quantity .* sides ' out
grep -q '^conflicting .* codes ' out
grep -q '^unclear pack .* models ' out
grep -q '^unclear pack .* gifts ' out
grep -q '^ *1 .* 0.6¢ each .* totals ' out
