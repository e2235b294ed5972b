# Notes

## Open questions
- **Should other wordings of a total or a repeat count too?** "Total 168 Count (Pack of 3)", "3 x 56 wipes (Set of 3)" and "56 wipes x 3 (Pack of 3)" are still 504, and can win a badge. The ticket doesn't name them, and a leading "Total" may be a brand.
- **Is "2 x 1kg-2kg" a range?** It's ranked as 2 kg, by the ticket's exception for "2 x 1kg - 2kg". With no spaces it more likely means two of 1 to 2 kg, which rule 18 would keep from a badge.

## Rules that must always hold
1. A product is only ranked against others with the same kind of measure: weight, volume or pieces.
2. A title with conflicting quantities never gets a best value badge, even with a pack size.
3. Equivalent packs at the same price always tie, and get the badge together or not at all. By category, that holds within each category.
4. A cheaper product always ranks ahead of a dearer one, even if their labels round to the same cent. By category, that holds within each category.
5. A model number is never taken for a quantity.
6. Prices look just as they did, because the old Python module formats every one.
7. Every product that gains or loses its place in the row is reported, and no other.
8. A product with one of the names that README.md lists as sold by the piece is never ranked by weight or by volume, even with a pack size.
9. Adding a nutrient to a title, as in "(3g net carbs)", never changes its new unit price.
10. No product is ranked as holding more than 50 kg or 50 L, and none at or below that is refused for being too large.
11. Adding the weight or volume that a product makes, as in "(makes 5L)", to the end of its title never changes its new unit price.
12. At the same price, "six pack 330ml" ties with "6 pack 330ml", and "24-12 fl oz cans" with "24 x 12 fl oz cans". So does every count in words or with a dash that README.md describes, with the edges that are given below.
13. By category, adding, removing or repricing a product never changes a rank or a badge in another category, and reordering the catalog changes no new rank or badge.
14. By category, every badge holder is cheaper than some product of its own category and measure.
15. `rows` lists exactly the products to which `rank`, with the same options, gives a badge.
16. A catalog with only blank cells in `pack_size` gives exactly the answers that it does without the column, which come from its titles alone.
17. Filling in a pack size never changes any product's old unit price or old rank.
18. A title whose quantity is a range never gets a badge, whatever its count, bonus or pack size.
19. A total that's stated as README.md describes is never multiplied by a count.
20. Writing a length as a fraction never changes a new unit price.

## Other rules
- A size may be given in both metric and US units, if they're within 2% of each other. The metric one is used, so "1 lb (454 g)" ties with "454 g" and not with "1 lb". Two sizes in one system have to be equal.
- The limit of 50 is on the quantity that would be ranked, with its bonus. So "111 lb (50kg)" and "60kg (50kg drained)" are ranked.
- A range, a weight beside a volume, and a bundle such as "Oil 250ml + Vinegar 250ml" all conflict. A size straight after "up to" is a range, even a multipack's, unless the product is sold by the piece. A plain "oz" is always a weight.
- A range of counts conflicts too, as in "Pack of 2 or 3", "Pack of 2 or Pack of 4", "8ct-16ct" and "2-3 x 500g", and so does a free volume beside a weight, as in "500g (100ml free)". Any dash or a tilde links a range, and so does the "and" after "between". Falling numbers aren't a range, so "500 to 400g" is 400 g. A bonus such as "+ 10-20% free" isn't added.
- Two rising sizes that are linked as a range's numbers are, by a dash, a slash, "to", "or" or "between … and", conflict whatever the count. That covers "1 kg-2 kg" and "1kg (2.2 lb) - 2kg". They aren't a range if they're one size said twice, as in "14 oz - 400g" and "330ml - 6 x 330ml", or if the first is a multipack's, as in "2 x 1kg - 2kg". Nor are they if either says "total" or "each", as "60g per bar" also does, and "330ml cans" beside a dash or a slash.
- A weight beside a number of pieces, as in "80 tea bags 250g", is that of them all, unless it says "each". A volume beside "6 pack" is that of each. A weight beside "6 pack", or a volume beside pieces, is unclear, and isn't ranked.
- A title is unclear if its only size is a weight straight before a plural container, and it has a number of pieces and a different number of packs. That holds if the weight is said twice, if either number is 1, and for "12 Pack" as for "Pack of 12". It doesn't for a multipack's weight, as in "4 x 5 oz cans", or before "bags".
- "Pack of 4" or "x 4" after everything else, or "4 x" at the very start, multiplies the rest, even a multipack, unless it repeats that multipack's count. A "Pack of" or "Case of" that repeats a multipack's first number multiplies nothing either, wherever it stands, as with "4 x 6 x 330ml" or "4 Boxes of 20 Tea Bags".
- A total may count containers, as in "24 Cans Total", but not packs. "(in total)" is one too. The word is another amount's if a size comes straight after it, or "of" and a size, a number of pieces or a nutrient. A count also leaves it to any larger number but a percentage, as in "56 Count total of 168". It's only highlighted where a bare "total" stands beside a size.
- Any other number of pieces has to repeat a total, or come to it with the number of packs. With no such number, the 3 of "3 Packs" can't be above the total, and its product with a different "Pack of" has to divide it.
- A total size is the whole pack's even beside two counts, so "6 bars, 360g total (Pack of 2)" is 360 g. Such a title is unclear if it has a drained weight, if it only says "total 360g", or if the total comes before "Pack of 2" and fits just one box, as in "6 x 330ml, 1.98L total (Pack of 2)".
- Beside a total number of pieces and a last "Pack of 2", "40g each" is each piece's, and a bare weight is each box's. Beside a total and "2 Packs", both are unclear.
- The containers that make the dash of "24-12 fl oz cans" an "x" are bags, bottles, boxes, cans, cartons, jars, packs, pots, pouches, tins and tubs. After "Pack of" or "Box of", the number is that phrase's count, and the dash only ends it, so "Pack of 24-12 fl oz cans x 2" conflicts.
- Anywhere else, bags are pieces. So "24-1 oz bags" is read and highlighted just as "24 x 1 oz bags" is, without its last word.
- A word that's part of a larger number isn't a count, so "Twenty Four Pack" has none, and "Pack of Two Dozen" is 24. Nor is one that a hyphen joins to the word before it, as in "Cola-Six Pack", since digits there are a code. "Pack of two or three" is two, and the word in "Pack of six 1/2 oz cans" doesn't start a mixed number.
- Where a product is sold by the piece, the "20 x" of "Bin Liners 20 x 50L" counts as "20 pack" does. "Size: 4" and "Size 4-5" before its name are size numbers. "40 Large Trash Bags" and "40 13-Gallon Trash Bags" have no count, since the number isn't straight before the name.
- A drained weight in a multipack is each can's if it fits in one can, and otherwise the whole pack's. One that's above the net weight conflicts, but it isn't compared with a volume. It has to be next to its label, so "400g (drained weight approx. 240g)" conflicts. A free size or percentage isn't added to it.
- "500g + 1 free", two percentage bonuses and "330ML X24" are unclear. So is a bonus that may be of boxes or of items, as in "80 ct (Pack of 4) + 20 free" and "2 x 250g + 40 bags free", and a percentage that makes the number of boxes equal that of the items.
- A title that conflicts without its unclear bonus conflicts with it, as "Rice 5kg (500g) + 1 free" does. Of two percentages, the second is the unclear one. A title with an "X24" conflicts if it does both without that and with "x 24". Several of those are all taken the same way.
- A free size after "Pack of 6" may come once or six times, so the title isn't ranked. One after a leading "6 x Cola" comes six times.
- A length, a strength or a number of uses isn't a count, even after "x" or "Pack of", as in "x 27 inches", "x 25 foot", "x 3 ply" and "x 40 uses". "Foot" or "yard" starts a name in "x 6 Foot Soaks" and the like, and before any word in "Pack of 6 Foot Long Franks".
- A length with any fraction is one number, even where its unit only comes with another side, as in "12 in x 10 3/16". So "Pack of 12 1/2 in" has no count. A comma or a spaced dash keeps the 12.
- The number after "Size" is ignored, unless it has a unit, follows a word such as "Family", or starts a multipack or a plain count after a word such as "Case" or "Large". Dozens may be counted in words, up to twelve.
- A number is ignored if it has no unit or known noun, follows a word such as "No.", "N°" or "Model", or is joined to the letters before it, as in B12 or Rice-500g. So are milligrams, nutrients and servings. After "Model", "Model No." or "SKU", a dash, a quote or a word of up to three letters may come before the number. Four digits before "bottles" or "x" are a name, as in Kronenbourg 1664. A currency sign between two numbers is the first one's, unless it's joined to the second.
- A nutrient is an amount before "protein", "fiber", "fibre" or "carbs", or one under 100 g, written in grams, before "sugar", "sugars" or "fat". "Added", "net" or "total" may come before the name. A multipack's size, as in "100 x 4g Sugar", isn't a nutrient, and nor is "50g Sugar-Free".
- A nutrient's range or limit, as in "20-25g protein", "10g-20g protein" or "up to 20g protein", is ignored with it, and doesn't conflict. So is its "per 60g" or "/100g". A size before a slash or a spaced dash is the pack's, as in "Jerky 25g - 36g protein per 100g", unless it opens a bracket. Pounds and ounces are one amount, so all of "2 lb 4 oz Protein" is ignored.
- What a product makes is ignored with its conversion, as in "makes 8 quarts (7.57L)", and with a count that's part of it, as in "makes 5L x 6" and "makes 30 bottles 750ml". Any other count is the pack's, as in "makes 12 bars" and "makes 2 quarts (Pack of 6)". So is a size that isn't straight after the word, as in "makes about 5L" and "Makes: 5L".
- The price before "/100g" needs a sign, on either side, as in "$1.20", "1,20 €", "60¢" or "60p". With none, "1.20/100g" is a range.
- The grammar's words are English. Halves, thirds, quarters and eighths may be written as fractions. A point before digits is decimal, unless it may end a word, as in "Rice.5kg". A comma between digits is too, except in thousands of grams, milliliters or pieces, as in "1,500 g".
- Equal unit prices share a rank, and the next is skipped: 1, 2, 2, 4. They're listed in the catalog's order.
- A price is a plain number of dollars, in whole cents, and may be zero. One bad price, or a blank or repeated id, refuses the whole catalog, since a ranking with a product left out would mislead.
- A pack size is read alone, as if it were the whole title. One that conflicts, is unclear or is over 50 kg or 50 L refuses the catalog, whatever its title says. So "40 x 13 gallon" does, even for trash bags.
- A pack size corrects any title that has no quantity or is an unclear pack. Where rule 2 or 8 keeps a product unranked, it has no new unit price, and its cell is still shown and marked.
- The spaces around a pack size or a category's level include tabs, line breaks and no-break spaces. Those inside a level matter, as does the case of a letter such as É. A cell with only spaces is blank, and ">" alone has two empty levels. A bad cell's line is the one on which its product starts.
- `rank` and `changes` replace the control characters in a category, even in a heading, as they do in a title. `rows` replaces nothing, and doesn't guard a cell that a spreadsheet would take for a formula. A lone carriage return is a line break there.
- By category, `changes` lists a category's sections together, in the order weight, volume, pieces. An old row needs no dearer product, so a lone product loses its place though it's still first.

### Decided by the owner
Each of these readings stands, even where it's wrong about a product.
- The best value row has the first three ranks of each measure, or `--top N`. Products that tie at its edge all get in, so it can be longer.
- A pack size doesn't correct a conflicting title, or give a weight or a volume to what's sold by the piece.
- "Pack of 24-1 oz bags" and "Box of 24-1 oz bags" are unclear packs, though with "cans" they're 24 oz. A pack size can correct them.
- "Pack of 2 Dozen" conflicts, as a 2 beside a 12, while "Pack of Two Dozen" is 24. That "Two" counts dozens, so it isn't one of rule 12's pairs.
- The old row is the old Python module's, ranked by floats and cut at exactly N. So a product can gain a place just because it now ties.
- The market is the US. Prices are dollars, and fluid ounces, pints, quarts and gallons are the US ones. So "4 pints 2.272L" conflicts. So do some US labels that round, such as "16.9 fl oz (1.05 pt)", or add, such as "1 qt 8 fl oz".
- Only README.md's names are sold by the piece, and not "Trash Bag", "Trash-Bags", "Lawn Bags" or "Diaper". Only "up to" is a limit, and not "under", "over" or "upto". So "Chews for Dogs under 25 lb" holds 25 lb.
- A size is each item's in "Tea Bags 250g (Pack of 80)" and "80 Tea Bags x 250g", which are 20 kg, and in "Cola 6 cans 1.98L", which is 11.88 L. It's also multiplied in "10X Powdered Sugar 2 lb", "Vodka 750ml x 5 Distilled" and "Tonic 12 cans + Gin 1L".
- A count that may have been missed doesn't make a title unclear. These are one item: "6 Glass Bottles 330ml", "330ml (6x)", "1000 x 2.5g", "27g x 10 servings", "Bars 1.4 oz, 12 Count", and "6 x Spicy Noodles 100g", where the 6 x passes for a strength. "Gum 12 pieces (Pack of 12)" is one box.
- Rule 9 only covers the nutrients that are named above. "12 ct (5g Sat Fat)" is 5 g, "8 oz (0g Trans Fat)" conflicts, and "Protein: 20g" and "1g salt" are sizes. The other way, "Whey 2kg Protein" has no quantity.
- An amount is a size, and not a nutrient, if any word follows its name but "per", "each", the start of another nutrient or the "makes" of rule 11. "0g Sugar Yogurt 150g" and "Bars 1g Sugar x 12" look just like "60g Protein Bar" and "4g Sugar x 100". A comma or brackets settle it.
- "12 1/2" is one number before ounces, so "Heinz 57 1/2 oz" is 57.5 oz. Before other units it isn't, so "Turkey 12 1/2 lb" is half a pound. With one digit it always is, even in "4 1/4 lb patties". "1 500 g" is 500 g.
- "Sausages 8 pack 454g" is unclear, since sellers mean both 454 g and eight times that.
- A model number that looks just like a quantity is read as one, as in "Acme 200G" and "Acme 57 Filters". So are the sizes in "Model (200G)", "Model 2x200G", "Model ABCD 200G", "Item # AB 200G" and "XR-200/300G". Rule 5 covers the rest.
- "Pack of 6-330ml" is a range, like "Pack of 400-500g", so it conflicts, as "6-330ml" does. Spaces around the dash make it six cans.
- "Eggs 6 ct + Bagels 6 ct" is one count that's said twice, like "12 Pack Salt and Vinegar, 12 ct", and "Oil 250ml + Vinegar 8.45 fl oz" is one size.
