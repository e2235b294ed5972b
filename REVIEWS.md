# Reviews

## 2027-01-08, at 763b455
I ran the built program on about 350 handwritten titles and pack sizes, and found four bugs, all in reading a title. The first three give a badge to the wrong product, with no warning.

These found nothing:
- 150 random catalogs with many ties, pack sizes and categories, against a separate model of the badges, and for rules 15 to 17 of NOTES.md.
- Thousands of generated titles for rules 9, 11 and 12, and 300,000 jumbled ones for a panic.
- Odd catalogs: empty, cut off in a quote, with repeated or ragged columns, a byte-order mark, control characters or the largest price. Also a link, a pipe, a full disk, and `rows` piped into `rank`.
- 200,000 tied products, and 100,000 categories. Each takes 3 to 5 s.

### Bugs, worst first
The badges are those of `rank --top 1`.

1. **The weight of "Boxes" or "Tins" is multiplied by the pieces inside them.**
   - Input: `Granola Bars, 8-Count 6.7-Ounce Boxes (Pack of 12)` at $48, and the same with `Box` at $36.
   - Right: both hold 12 x 6.7 oz, or 2.279 kg, so the $36 one wins. NOTES.md says that a weight beside a number of pieces is that of them all, unless it says "each".
   - Got: the $48 one holds 18.234 kg, and wins at $2.63/kg against $15.79/kg. Likewise, `Mints 50 pieces, 1.76 oz Tins (Pack of 12)` holds 29.937 kg and not 599 g.
2. **A stated total is multiplied by the number of packs.**
   - Input: `Baby Wipes, 168 Count Total (Pack of 3)` at $9, and `Baby Wipes 3 x 56 wipes` at $6.
   - Right: both titles say 168 wipes in all, so the $6 one wins. `Nuts 600g total (Pack of 6)` is already 600 g.
   - Got: the $9 one holds 504 pieces, and wins at 1.8¢ each against 3.6¢. Likewise, `Nuts 600g in total (Pack of 6)` holds 3.6 kg, and `Cola 6 pack, 1.98L (total)` holds 11.88 L.
3. **A range with a unit at both ends is ranked, if the count happens to be their ratio.**
   - Input: `Chicken 1kg-2kg (Pack of 2)` at $10, and `Chicken 1kg` at $6.
   - Right: NOTES.md says that a range conflicts, so by SPEC.md and rule 2 it has no badge. `Chicken 1kg-2kg` and `Chicken 1-2kg (Pack of 2)` both conflict.
   - Got: it holds 2 kg, and wins at $5.00/kg. `Chicken 1kg to 2kg, 2 pack` and `Steaks 4 oz or 8 oz, 2 Count` are ranked too, and so is `Chews for Dogs 10lb-30lb, 3 ct`, as 30 lb.
4. **"Each" is ignored before a weight, or after its conversion.**
   - Input: `Bars 12 ct, 1.4 oz (40g) each`, or `Bars 12 ct, each 40g`, at $10.
   - Right: 480 g, at $20.83/kg, by the rule on "each" that's quoted in bug 1. `Bars 12 ct, 1.4 oz each (40g)` gets that.
   - Got: 40 g, at $250.00/kg. Likewise, `Chips 24 bags, 1 oz per bag` holds 1 oz, though "per bar" works, and so does the pack size `12 bars, each 1.4 oz`.

### For the owner to decide
I saw each of these. They follow the written rules, or none covers them, but they could hurt a user.
- **Should a pack size be refused if a number in it goes unused?** `12-1.4 oz`, `12 @ 1.4 oz` and `1.4 oz, 12 Count` are all accepted as 1.4 oz, which is the mistake that the column is meant to correct. `24-12 fl oz` is one can, and `10 1/2 lb` is half a pound.
- **Should a heading of `Pack Size` be matched or refused?** That column is ignored, with no warning.
- **NOTES.md's two open questions also affect correct titles.** `Root Beer 12 oz (355 ml) Cans, 12 Pack`, `Shrimp 31-40 ct 2 lb` and `Chips 8 oz (0g Trans Fat)` conflict, so no pack size can rank them. `Applesauce in Plastic Cups 6 x 4 oz` can't be given `24 oz`.
- **Does rule 2 cover a title that's both conflicting and unclear?** With a pack size of `5kg`, `Rice 5kg (500g) + 1 free` wins a badge, while `Rice 5kg (500g)` isn't ranked.
- **Should a misreading under the limit still win?** The known ones remain: `Lawn Bags 13 Gallon` is 49 L, `Tea Bags 250g (Pack of 80)` is 20 kg, and `Chews for Dogs under 25 lb` is 25 lb. NOTES.md doesn't list `Metaxa 5* 700ml`, which is 3.5 L, or `Cat Food Senior 11 + 2kg`, which is 13 kg. The other way, `6 Glass Bottles 330ml` is one bottle, and `Bars 12 ct (5g Sat Fat)` is 5 g.
- **Should a catalog have to end in a line break?** If it's cut off inside its last price, $12.99 becomes $1.00, and wins.
- **Will anyone open `rows` in a spreadsheet?** An id of `=1+1` is printed as it is.
