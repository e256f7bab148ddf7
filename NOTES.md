# Notes

## Open questions
None.

## Rules that must always hold
1. No word ever decodes as two of my instructions.
2. No instruction uses a pattern that I reserved.
3. Every operand comes back from encoding and decoding exactly as I wrote it.
4. If my minimum fields can fit around my pins, I get a layout with at least those. If they can't, I'm told that I'm over by N: any unpinned instructions that I drop to make the list fit have at least N bit patterns, and some choice has exactly N, however large my instructions are. Pins are never dropped.
5. Pinned or reserved patterns are blamed only for what they cost unpinned instructions that could fit in a word.
6. No other choice of widths that keeps my pins makes my samples smaller, unless the report says that one might. No such widths save more than the report's margin, however long my list is.
7. No one unpinned field has another width that fits and makes my samples smaller, or an added bit that it could lose for nothing.
8. The space that's listed as remaining really is free, and none is left out.
9. My samples run from their encoded words, and each operation does what the menu says. An image is exactly the words that the report's run of that sample starts from.
10. An operand with an offset leads exactly that many words from where its label really is.
11. A pinned instruction keeps its layout, whatever else I change. So a sample that uses only pinned instructions keeps its image.
12. If I paste what `--pins` prints into that design, it's accepted, and every layout and image is the same.

## Other rules
These are the ones that SPEC.md and README.md don't give.

### Widths and prefixes
- The same design always gets the same report. No option changes the search's allowance of work.
- Widths are chosen by the samples' weighted size alone, however often a line runs, and even if other widths would let a refused sample through.
- Of the widths that need equally few extension words, those that take the least opcode space are chosen, so space that helps no sample stays free. A search that's cut short may miss them, and its fields are then improved in the list's order.
- Prefixes are assigned in the list's order, each from the lowest of the smallest free blocks that will do, as if the pinned patterns were reserved.
- `added` and "with the minimum fields" go by `min_bits`, even for a pinned instruction.
- Instructions that are too large for a word are named in the list's order, and the table below them has every unpinned instruction.

### Labels and offsets
- Labels and offsets don't wrap around. A relative jump to a label 40,002 words ahead is refused, although the number -25,534 gets there.
- An offset may have leading zeros. One above 65,535 makes the whole text an unknown label.
- Where there's a choice of which lines take an extension word, the one that's taken has the fewest extension words for constants that end up fitting their fields, then the fewest constants outside their kind's range, and then the fewest words. If too many lines are in doubt to try them all, those furthest from fitting take one first.

### Running a sample
- A sample is loaded at address 0 of 65,536 words, and starts there. Its registers and the rest of memory start at 0, and r0 is an ordinary register.
- Code and data share memory, so a sample can change its own code. It fails if it runs a word that's no instruction.
- Only an instruction's first word has to be inside the sample. An extension word past its end is read as hardware would read it: from the next address, whatever is there. Address 0 follows 65,535.
- A shift by 16 or more shifts every bit out.
- Data and expected output may be written from -32,768 to 65,535. Output is printed unsigned.

### Input and options
- A field that the design's format doesn't have is refused, so that a misspelling isn't ignored.
- An empty list of pins is the same as none. For a list with no instructions, `--pins` prints `[]`.
- `--pins` and `--image` refuse a design if any of its samples can't be assembled, even one that isn't asked for.
- A bad pin, a name for `--image` that isn't exactly one sample's, a second `--image`, and both options at once are refused even if the list is over. Samples may share a name otherwise.
- If `--max-steps` is given more than once, the last one counts.
