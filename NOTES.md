# Notes

## Open questions
- **How long is the best value row?** SPEC.md doesn't say. It has the first three ranks of each measure, or `--top N`. Products that tie at its edge all get in, so it can be longer.
- **Who ranked the old row?** The old Python module is taken to have done so, by floats, cutting the row at exactly N. So a product can gain a place just because it now ties.
- **Is "Sausages 8 pack 454g" 454 g, or eight times that?** Sellers write it both ways, and a wrong guess would put it first in the row. It's called unclear, and gets no badge.
- **Which market is this?** Prices are dollars, and fluid ounces, pints, quarts and gallons are the US ones.

## Rules that must always hold
1. A product is only ranked against others with the same kind of measure: weight, volume or pieces.
2. A title with conflicting quantities never gets a best value badge.
3. Equivalent packs at the same price always tie, and get the badge together or not at all.
4. A cheaper product always ranks ahead of a dearer one, even if their labels round to the same cent.
5. A model number is never taken for a quantity.
6. Prices look just as they did, because the old Python module formats every one.
7. Every product that gains or loses its place in the row is reported, and no other.
