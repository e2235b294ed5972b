#!/bin/sh
# Runs each command on 50,000 products, and on titles with thousands of digits or phrases.
set -eu

awk 'BEGIN {
  print "id,title,price"
  for (i = 0; i < 50000; i++) printf "p%d,Nuts No. %d %d x %dg + 10%% free,%d.99\n", i, i, 1 + i % 12, 50 + i % 900, 20 + i % 37
  print "winner,Nuts 2 x 25000g,1.00"
}' > many.csv

"$PROGRAM" labels many.csv > out
test "$(wc -l < out)" -eq 100003
"$PROGRAM" rank --top 1 many.csv > out
test "$(grep -c 'best value' out)" -eq 1
grep -q 'best value .* winner ' out
"$PROGRAM" changes many.csv > out
grep -q '^gains  winner ' out

awk 'function repeat(text, n) { while (n-- > 0) printf "%s", text }
BEGIN {
  print "id,title,price"
  printf "huge,"; repeat("9", 4900); print "g,1"
  printf "precise,9."; repeat("9", 4900); print "g,1"
  printf "countless,"; repeat("9", 4900); print " ct,1"
  printf "tiny,0."; repeat("0", 4900); print "1g,1"
  printf "chain,"; repeat("2 x ", 25000); print ",1"
  printf "bonuses,"; repeat("5g ", 2000); repeat("+ 1% free ", 2000); print ",1"
  printf "liners,40 Bin Liners "; repeat("30-50L ", 10000); print ",1"
  printf "bars,12 ct "; repeat("(1g fat) 12 ct 2g sugar; ", 4000); print ",1"
  printf "mix,1L makes "; repeat("2 x ", 5000); repeat("4-5L makes ", 5000); print ",1"
  printf "cola,"; repeat("six pack 6-2L bottles; ", 4000); print ",1"
}' > long.csv

"$PROGRAM" rank long.csv > out
grep -q '^unclear pack .* huge ' out
grep -q '^ *1 .* precise ' out
grep -q '^ *2 .* tiny ' out
grep -q '^no quantity .* chain ' out
grep -q '^unclear pack .* bonuses ' out
grep -q '^ *1 .* each .* countless ' out
grep -q '^ *2 .* each .* liners ' out
grep -q '^ *3 .* each .* bars ' out
grep -q '^ *1 .*/L .* cola ' out
grep -q '^ *2 .*/L .* mix ' out
