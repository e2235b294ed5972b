# Notes

## Rules that must always hold

### Ranks and badges
1. A product is only ranked against others with the same kind of measure: weight, volume or pieces.
2. Within a ranking, a cheaper product is always ahead of a dearer one, even if their labels round to the same cent. Equivalent packs at the same price always tie, and get the badge together or not at all.
3. A title with conflicting quantities never gets a badge, even with a pack size. A range is such a conflict, whatever its count or bonus. Some ranges aren't found, though: see "A range that isn't found" in [README.md's limits](README.md#limits).
4. A product that's sold by the piece, as README.md lists them, is never ranked by weight or by volume, even with a pack size.
5. No product is ranked as holding more than 50 kg or 50 L, and none at or below that is refused for being too large.
6. By category, adding, removing or repricing a product never changes a rank or a badge in another category, and reordering the catalog changes no new rank or badge.
7. By category, every badge holder is cheaper than some product of its own category and measure.

### Reading a title
8. A model number is never taken for a quantity, unless it looks just like one (see "Numbers that aren't quantities").
9. A total that's stated as README.md describes is never multiplied by a count.
10. A new unit price never changes when a nutrient, such as "(3g net carbs)", is added to the title, or when the weight or volume that the product makes, such as "(makes 5L)", is added at its end.
11. A new unit price is the same for "six pack" as for "6 pack", for "24-12 fl oz cans" as for "24 x 12 fl oz cans", and for a length as a fraction as for its decimal. "Counts and multipacks" has the edges of the first two.

### What's printed
12. The old Python module formats every price.
13. Every product that gains or loses its place in the row is reported, and no other.
14. `rows` lists exactly the products to which `rank`, with the same options, gives a badge.
15. A column of blank pack sizes changes no answer, and a filled pack size changes no old unit price or old rank.

## Other rules

### Numbers and units
- The grammar's words are English. Halves, thirds, quarters and eighths may be written as fractions. A point before digits is decimal, unless it may end a word, as in "Rice.5kg". A comma between digits is too, except in thousands of grams, milliliters or pieces, as in "1,500 g".
- "12 1/2" is one number before ounces, so "Heinz 57 1/2 oz" is 57.5 oz. With one digit it's one number before any unit, even in "4 1/4 lb patties". "1 500 g" is 500 g.
- The market is the US. Prices are dollars, and fluid ounces, pints, quarts and gallons are the US ones. So "4 pints 2.272L" conflicts. So do some US labels that round, such as "16.9 fl oz (1.05 pt)", or add, such as "1 qt 8 fl oz".

### Sizes
- A size may be given in both metric and US units, if they're within 2% of each other. The metric one is used, so "1 lb (454 g)" ties with "454 g" and not with "1 lb". Two sizes in one system have to be equal.
- A weight beside a volume conflicts, even if one is free, as in "500g (100ml free)". A plain "oz" is always a weight.
- A bundle such as "Oil 250ml + Vinegar 250ml" conflicts. But "Oil 250ml + Vinegar 8.45 fl oz" is one size that's said twice, and "Eggs 6 ct + Bagels 6 ct" is one count.
- The limit of 50 is on the quantity that would be ranked, with its bonus. So "111 lb (50kg)" and "60kg (50kg drained)" are ranked.
- A drained weight in a multipack is each can's if it fits in one can, and otherwise the whole pack's. One that's above the net weight conflicts, but it isn't compared with a volume. It has to be next to its label, so "400g (drained weight approx. 240g)" conflicts. A free size or percentage isn't added to it.

### Counts and multipacks
- A weight beside a number of pieces, as in "80 tea bags 250g", is that of them all, unless it says "each". A volume beside "6 pack" is that of each. A weight beside "6 pack", or a volume beside pieces, is unclear, since sellers mean it both ways.
- "Pack of 4" or "x 4" after everything else, or "4 x" at the very start, multiplies the rest, even a multipack, unless it repeats that multipack's count. That includes "80 Tea Bags x 250g", "10X Powdered Sugar 2 lb" and "Vodka 750ml x 5 Distilled".
- A "Pack of" or "Case of" that repeats a multipack's first number multiplies nothing, wherever it stands, as with "4 x 6 x 330ml" or "4 Boxes of 20 Tea Bags".
- A count that may have been missed doesn't make a title unclear. "330ml (6x)", "1000 x 2.5g" and "27g x 10 servings" are one item, and so is "6 x Spicy Noodles 100g", where the 6 x passes for a strength.
- A title is unclear if its only size is a weight straight before a plural container, and it has a number of pieces and a different number of packs. That holds if the weight is said twice, if either number is 1, and for "12 Pack" as for "Pack of 12". It doesn't for a multipack's weight, as in "4 x 5 oz cans".
- The plural containers are bottles, boxes, cans, cartons, jars, packs, pots, pouches, tins and tubs. Bags are pieces, but they do make a dash an "x". So "24-1 oz bags" is read and highlighted just as "24 x 1 oz bags" is, without its last word.
- After "Pack of" or "Box of", a dash only ends the count. So "Pack of 24-1 oz cans" is 24 oz, "Pack of 24-1 oz bags" is unclear, and "Pack of 24-12 fl oz cans x 2" conflicts.
- A word that's part of a larger number isn't a count, so "Twenty Four Pack" has none. Nor is one that a hyphen joins to the word before it, as in "Cola-Six Pack", since digits there are a code. "Pack of two or three" is two, and the word in "Pack of six 1/2 oz cans" doesn't start a mixed number.
- Dozens may be counted in words, up to twelve. "Pack of Two Dozen" is 24, while "Pack of 2 Dozen" conflicts, as a 2 beside a 12.

### Stated totals
- A total may count containers, as in "24 Cans Total", but not packs. "(in total)" is one too. The word is another amount's if a size comes straight after it, or "of" and a size, a number of pieces or a nutrient. A count also leaves it to any larger number but a percentage, as in "56 Count total of 168". It's only highlighted where a bare "total" stands beside a size.
- Any other number of pieces has to repeat a total, or come to it with the number of packs. With no such number, the 3 of "3 Packs" can't be above the total, and its product with a different "Pack of" has to divide it.
- A total size is the whole pack's even beside two counts, so "6 bars, 360g total (Pack of 2)" is 360 g. Such a title is unclear if it has a drained weight, if it only says "total 360g", or if the total comes before "Pack of 2" and fits just one box, as in "6 x 330ml, 1.98L total (Pack of 2)".
- Beside a total number of pieces and a last "Pack of 2", "40g each" is each piece's, and a bare weight is each box's. Beside a total and "2 Packs", both are unclear.

### Ranges
- Any dash or a tilde links a range, as do a slash, "to", "or" and the "and" after "between". Numbers that fall across a dash or "to" aren't a range, so "500 to 400g" is 400 g.
- A size straight after "up to" is a range, even a multipack's, unless the product is sold by the piece. One after "under", "over" or "upto" isn't.
- Counts make a range too, as in "Pack of 2 or 3", "Pack of 2 or Pack of 4", "8ct-16ct" and "2-3 x 500g".
- So do two linked sizes that rise, as in "1 kg-2 kg" and "1kg (2.2 lb) - 2kg". They don't if they're one size said twice, as in "14 oz - 400g" and "330ml - 6 x 330ml", or if the first is a multipack's, as in "2 x 1kg - 2kg". Nor do they if either says "total" or "each", as "60g per bar" also does, and "330ml cans" beside a dash or a slash.
- "Pack of 6-330ml" is a range, like "Pack of 400-500g" and "6-330ml". Spaces around the dash make it six cans.

### Bonuses and other unclear wording
- "500g + 1 free", two percentage bonuses and "330ML X24" are unclear. So is a bonus that may be of boxes or of items, as in "80 ct (Pack of 4) + 20 free" and "2 x 250g + 40 bags free", and a percentage that makes the number of boxes equal that of the items.
- A free size after "Pack of 6" may come once or six times, so the title isn't ranked. One after a leading "6 x Cola" comes six times. A bonus such as "+ 10-20% free" isn't added.
- A title that conflicts without its unclear bonus conflicts with it, as "Rice 5kg (500g) + 1 free" does. Of two percentages, the second is the unclear one. A title with an "X24" conflicts if it does both without that and with "x 24". Several of those are all taken the same way.

### Numbers that aren't quantities
- A number is ignored if it has no unit or known noun, follows a word such as "No.", "N°" or "Model", or is joined to the letters before it, as in B12 or Rice-500g. So are milligrams and servings. After "Model", "Model No." or "SKU", a dash, a quote or a word of up to three letters may come before the number. Four digits before "bottles" or "x" are a name, as in Kronenbourg 1664.
- A model number that looks just like a quantity is read as one, as in "Acme 57 Filters". So are the sizes in "Model (200G)", "Model 2x200G", "Model ABCD 200G", "Item # AB 200G" and "XR-200/300G".
- The number after "Size" is ignored, unless it has a unit, follows a word such as "Family", or starts a multipack or a plain count after a word such as "Case" or "Large".
- A length, a strength or a number of uses isn't a count, even after "x" or "Pack of", as in "x 27 inches", "x 25 foot", "x 3 ply" and "x 40 uses". "Foot" or "yard" starts a name in "x 6 Foot Soaks" and the like, and before any word in "Pack of 6 Foot Long Franks".
- A length with any fraction is one number, even where its unit only comes with another side, as in "12 in x 10 3/16". A comma or a spaced dash keeps a count apart from it, as in "Pack of 12, 1/2 in".
- A currency sign between two numbers is the first one's, unless it's joined to the second. The price before "/100g" needs a sign, on either side, as in "$1.20", "1,20 €", "60¢" or "60p". With none, "1.20/100g" is a range.

### Products that are sold by the piece
- Only README.md's names count, and not "Trash Bag", "Trash-Bags" or "Diaper".
- The "20 x" of "Bin Liners 20 x 50L" counts as "20 pack" does. "Size: 4" and "Size 4-5" before the name are size numbers. "40 Large Trash Bags" and "40 13-Gallon Trash Bags" have no count, since the number isn't straight before the name.

### Nutrients, and what a product makes
- A nutrient is an amount before "protein", "fiber", "fibre" or "carbs", or one under 100 g, written in grams, before "sugar", "sugars" or "fat". "Added", "net" or "total" may come before the name. Nothing else is, so "Protein: 20g" and "1g salt" are sizes, as are "100 x 4g Sugar" and "50g Sugar-Free".
- An amount is a size, and not a nutrient, if any word follows its name but "per", "each", the start of another nutrient or what the product makes. "0g Sugar Yogurt 150g" and "Bars 1g Sugar x 12" look just like "60g Protein Bar" and "4g Sugar x 100". A comma or brackets settle it.
- A nutrient's range or limit, as in "20-25g protein", "10g-20g protein" or "up to 20g protein", is ignored with it, and doesn't conflict. So is its "per 60g" or "/100g". A size before a slash or a spaced dash is the pack's, as in "Jerky 25g - 36g protein per 100g", unless it opens a bracket. Pounds and ounces are one amount, so all of "2 lb 4 oz Protein" is ignored.
- What a product makes is ignored with its conversion, as in "makes 8 quarts (7.57L)", and with a count that's part of it, as in "makes 5L x 6" and "makes 30 bottles 750ml". Any other count is the pack's, as in "makes 12 bars" and "makes 2 quarts (Pack of 6)". So is a size that isn't straight after the word, as in "makes about 5L" and "Makes: 5L".

### Catalogs and pack sizes
- A price is a plain number of dollars, in whole cents, and may be zero. One bad price, or a blank or repeated id, refuses the whole catalog, since a ranking with a product left out would mislead.
- A pack size is read alone. One that conflicts or is unclear refuses the catalog, whatever its title says. So "40 x 13 gallon" does, even for trash bags.
- A pack size corrects any title that has no quantity or is an unclear pack. A product that it can't correct has no new unit price, and its cell is still shown and marked.
- The spaces around a pack size or a category's level include tabs, line breaks and no-break spaces. Those inside a level matter, as does the case of a letter such as É. A cell with only spaces is blank, and ">" alone has two empty levels. A bad cell's line is the one on which its product starts.

### Reports
- Equal unit prices share a rank, and the next is skipped: 1, 2, 2, 4. They're listed in the catalog's order. Products that tie at the edge of the best value row all get in, so it can be longer than `--top`.
- The old row is the old Python module's, ranked by floats and cut at exactly `--top`. So a product can gain a place just because it now ties.
- By category, `changes` lists a category's sections together, in the order weight, volume, pieces. An old row needs no dearer product, so a lone product loses its place though it's still first.
- `rank` and `changes` replace the control characters in a category, even in a heading, as they do in a title. `rows` replaces nothing, and doesn't guard a cell that a spreadsheet would take for a formula. A lone carriage return is a line break there.
