# Reviews

## 2027-01-08, at 763b455
I ran the built program on about 350 handwritten titles and pack sizes, and found four bugs, all in reading a title. The first three give a badge to the wrong product, with no warning.

These found nothing:
- 150 random catalogs with many ties, pack sizes and categories, against a separate model of the badges, and for rules 15 to 17 of NOTES.md.
- Thousands of generated titles for rules 9, 11 and 12, and 300,000 jumbled ones for a panic.
- Odd catalogs: empty, cut off in a quote, with repeated or ragged columns, a byte-order mark, control characters or the largest price. Also a link, a pipe, a full disk, and `rows` piped into `rank`.
- 200,000 tied products, and 100,000 categories. Each takes 3 to 5 s.

### Bugs, worst first
The badges are those of `rank --top 1`.

1. **The weight of "Boxes" or "Tins" is multiplied by the pieces inside them.**
   - Input: `Granola Bars, 8-Count 6.7-Ounce Boxes (Pack of 12)` at $48, and the same with `Box` at $36.
   - Right: both hold 12 x 6.7 oz, or 2.279 kg, so the $36 one wins. NOTES.md says that a weight beside a number of pieces is that of them all, unless it says "each".
   - Got: the $48 one holds 18.234 kg, and wins at $2.63/kg against $15.79/kg. Likewise, `Mints 50 pieces, 1.76 oz Tins (Pack of 12)` holds 29.937 kg and not 599 g.
2. **A stated total is multiplied by the number of packs.**
   - Input: `Baby Wipes, 168 Count Total (Pack of 3)` at $9, and `Baby Wipes 3 x 56 wipes` at $6.
   - Right: both titles say 168 wipes in all, so the $6 one wins. `Nuts 600g total (Pack of 6)` is already 600 g.
   - Got: the $9 one holds 504 pieces, and wins at 1.8¢ each against 3.6¢. Likewise, `Nuts 600g in total (Pack of 6)` holds 3.6 kg, and `Cola 6 pack, 1.98L (total)` holds 11.88 L.
3. **A range with a unit at both ends is ranked, if the count happens to be their ratio.**
   - Input: `Chicken 1kg-2kg (Pack of 2)` at $10, and `Chicken 1kg` at $6.
   - Right: NOTES.md says that a range conflicts, so by SPEC.md and rule 2 it has no badge. `Chicken 1kg-2kg` and `Chicken 1-2kg (Pack of 2)` both conflict.
   - Got: it holds 2 kg, and wins at $5.00/kg. `Chicken 1kg to 2kg, 2 pack` and `Steaks 4 oz or 8 oz, 2 Count` are ranked too, and so is `Chews for Dogs 10lb-30lb, 3 ct`, as 30 lb.
4. **"Each" is ignored before a weight, or after its conversion.**
   - Input: `Bars 12 ct, 1.4 oz (40g) each`, or `Bars 12 ct, each 40g`, at $10.
   - Right: 480 g, at $20.83/kg, by the rule on "each" that's quoted in bug 1. `Bars 12 ct, 1.4 oz each (40g)` gets that.
   - Got: 40 g, at $250.00/kg. Likewise, `Chips 24 bags, 1 oz per bag` holds 1 oz, though "per bar" works, and so does the pack size `12 bars, each 1.4 oz`.

### For the owner to decide
I saw each of these. They follow the written rules, or none covers them, but they could hurt a user.
- **Should a pack size be refused if a number in it goes unused?** `12-1.4 oz`, `12 @ 1.4 oz` and `1.4 oz, 12 Count` are all accepted as 1.4 oz, which is the mistake that the column is meant to correct. `24-12 fl oz` is one can, and `10 1/2 lb` is half a pound.
- **Should a heading of `Pack Size` be matched or refused?** That column is ignored, with no warning.
- **NOTES.md's two open questions also affect correct titles.** `Root Beer 12 oz (355 ml) Cans, 12 Pack`, `Shrimp 31-40 ct 2 lb` and `Chips 8 oz (0g Trans Fat)` conflict, so no pack size can rank them. `Applesauce in Plastic Cups 6 x 4 oz` can't be given `24 oz`.
- **Does rule 2 cover a title that's both conflicting and unclear?** With a pack size of `5kg`, `Rice 5kg (500g) + 1 free` wins a badge, while `Rice 5kg (500g)` isn't ranked.
- **Should a misreading under the limit still win?** The known ones remain: `Lawn Bags 13 Gallon` is 49 L, `Tea Bags 250g (Pack of 80)` is 20 kg, and `Chews for Dogs under 25 lb` is 25 lb. NOTES.md doesn't list `Metaxa 5* 700ml`, which is 3.5 L, or `Cat Food Senior 11 + 2kg`, which is 13 kg. The other way, `6 Glass Bottles 330ml` is one bottle, and `Bars 12 ct (5g Sat Fat)` is 5 g.
- **Should a catalog have to end in a line break?** If it's cut off inside its last price, $12.99 becomes $1.00, and wins.
- **Will anyone open `rows` in a spreadsheet?** An id of `=1+1` is printed as it is.

## 2027-01-08, second review, at 4f93862
I ran the built program on about 600 more handwritten titles, looking where the first review didn't: nested multipacks, dimensions, bonuses, drained weights, size numbers and punctuation. I found five more bugs, all in reading a title. Each gives a badge to the wrong product, with no warning. The code hasn't changed since the first review, so its four still stand.

These found nothing:
- 18 spellings of a price, odd values of `--top` and `--depth`, lone carriage returns, a repeated header, and quotes in an unquoted cell.
- Running it through a link, twelve at once, with no environment, with a standard stream closed, without tmp/main.foreign, or from a folder with its own shelf_prices.py.
- A million products, which take 35 s and 1.1 GB. Titles of 20 KB that repeat one phrase, and numbers of 400 digits.

### Bugs, worst first
The badges are those of `rank --top 1`.

1. **"Pack of 3" multiplies a multipack of pieces whose count it only repeats.**
   - Input: `Baby Wipes 3 x 56 wipes (Pack of 3)` at $9, and `Baby Wipes 3 x 56 wipes` at $6.
   - Right: both hold 168, so the $6 one wins. NOTES.md says that "Pack of" multiplies a multipack "unless it repeats that multipack's count", and `Cola 6 x 330ml (Pack of 6)` is 1.98 L.
   - Got: the $9 one holds 504, and wins at 1.8¢ each against 3.6¢. The pack size `3 x 56 ct (Pack of 3)` is 504 too. Likewise, `Tea 6 Boxes of 20 Tea Bags (Pack of 6)` holds 720 and not 120, and `Beer 4 x 6 x 330ml (Case of 4)` holds 31.68 L and not 7.92 L.
2. **A length with a fraction, such as "x 10 3/4 in", is taken for a number of packs.**
   - Input: `Freezer Bags, 28 ct, 10 1/2 in x 10 3/4 in` at $8, and `Freezer Bags, 28 ct, 10.5 in x 10.75 in` at $4.
   - Right: both hold 28, so the $4 one wins. NOTES.md says that a length isn't a count, even after "x".
   - Got: the $8 one holds 280, and wins at 2.9¢ each against $0.14. `Trash Bags 40 Count, 24" x 27 3/8"` holds 1,080. With the count last, as in `Bags 10 1/2 in x 10 3/4 in 28 ct`, the title conflicts, so even a pack size of `28 ct` can't rank it.
   - Other lengths and uses break the same rule. `Foil 2 rolls, 12 in x 25 foot` holds 50, though with `feet` it holds 2. `Napkins 100 ct, 33cm x 33` holds 3,300, and `Detergent 1L x 40 uses` holds 40 L.
3. **A free gift of another product is added to the pack.**
   - Input: `Diapers 80 ct + 56 Free Wipes` at $24, and `Diapers 80 ct` at $20.
   - Right: the first has 80 diapers, or else isn't ranked, as a bundle. Either way the $20 one wins. `Diapers 80 ct + 56 Wipes` conflicts.
   - Got: the $24 one holds 136, and wins at $0.18 each against $0.25. Likewise, `Coffee 10 pods + 20 free filters` holds 30, and `Beer 6 x 330ml + 2 Free Bags` holds 2.64 L.
4. **A size number is taken for a count after "Size:", or at the end of a choice of sizes.**
   - Input: `Size: 4 Coffee Filters (Pack of 100)` at $6, and `Size 4 Coffee Filters (Pack of 100)` at $4.
   - Right: both hold 100, so the $4 one wins. NOTES.md says that the number after "Size" is ignored, and `Size: 4 Diapers (Pack of 80)` holds 80.
   - Got: the $6 one holds 400, and wins at 1.5¢ each against 4.0¢. `Size 2-4 Coffee Filters (Pack of 100)`, `No. 2 or 4 Coffee Filters (Pack of 100)` and `Size 4 & 5 Diapers (Pack of 80)` hold 400 too.
5. **A "total drained weight" is taken as each can's, if it fits in one.** This is like the first review's bug 2.
   - Input: `Olives 2 x 400g (total drained weight 380g)` at $6, and `Olives 2 x 400g (drained 380g total)` at $4.
   - Right: both titles say 380 g in all, so the $4 one wins.
   - Got: the $6 one holds 760 g, and wins at $7.89/kg against $10.53/kg. `Tuna 2 x 400g (380g drained total)` holds 760 g too.

### For the owner to decide
I saw each of these. They follow the written rules, or none covers them, but they could hurt a user.
- **Should the containers that a product makes or equals multiply its size?** `Cola Syrup 440ml, makes 24 cans` holds 10.56 L and wins, by NOTES.md's "Any other count is the pack's". `Wine Box 3L (equals 4 bottles)` holds 12 L, and `Cola 2L (Limit 4 Bottles per Customer)` holds 8 L.
- **Should dimensions with no unit be told from a multipack?** They look just like "4 x 80 wipes". `Parchment 12x16 Sheets (Pack of 200)` holds 38,400 and wins. The limit of 50 doesn't cover pieces.
- **Should a missing space make a title unclear?** `Cola Pack of 6,330ml` holds 6.33 L and wins. `Spice 24X.75oz` holds 75 oz, though `24x.75oz` is 18 oz.
- **Should free pieces add to a weight?** `Tea 80 bags 250g + 40 bags free` holds 250 g, with the bonus marked as if it counted. With `+ 50% free` it holds 375 g.
- **Are these missed counts acceptable?** NOTES.md doesn't list them. `Oats 2 x (500g + 100g free)` holds 600 g, `Two and a Half Dozen Eggs` holds 6, and `Trash Bags 13 Gallon, 1000 Pack (Case of 2)` holds 2.
- **Should a product be able to vanish into a title?** If one title has a stray quote at its start, and a later one ends in an inch mark, the lines between are one valid CSV cell. `a,"Rice 1kg,3` and then `b,Wraps 8 ct 10",4` give one product, a, which is ranked at b's price.
- **Are two encodings of one accent the same category?** `Café` with one character for é, and with two, are ranked apart under headings that look the same.
