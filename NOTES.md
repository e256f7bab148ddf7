# Notes

## Open questions
- **What does "help the samples most" measure?** It's taken to be their size: the fewest extension words, with each sample counted `weight` times. How often a line runs doesn't count.
- **How far over is a list when reserved patterns break up the space?** An instruction needs every word under its prefix, so a list can fail to fit although enough patterns are left. "Over by N" is taken to be the number of the list's patterns that find no place, however the prefixes are assigned. The plain totals are printed too.
- **Should space that helps no sample go to the fields anyway?** It's left free, and listed as remaining.

## Rules that must always hold
1. No word ever decodes as two of my instructions.
2. No instruction uses a pattern that I reserved.
3. Every operand comes back from encoding and decoding exactly as I wrote it.
4. If my minimum fields can fit, I get a layout with at least those. If they can't, I'm told by how many bit patterns I'm over.
5. No other choice of widths makes my samples smaller, unless the report says that one might.
6. The space that's listed as remaining really is free, and none is left out.
7. My samples run from their encoded words, and each operation does what the menu says.
