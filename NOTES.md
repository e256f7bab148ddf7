# Notes

## Open questions
None.

## Rules that must always hold
1. No word ever decodes as two of my instructions.
2. No instruction uses a pattern that I reserved.
3. Every operand comes back from encoding and decoding exactly as I wrote it.
4. If my minimum fields can fit around my pins, I get a layout with at least those. If they can't, I'm told by how many bit patterns I'm over.
5. No other choice of widths that keeps my pins makes my samples smaller, unless the report says that one might. No such widths save more than the report's margin, however long my list is.
6. The space that's listed as remaining really is free, and none is left out.
7. My samples run from their encoded words, and each operation does what the menu says.
8. If my list is over by N, any unpinned instructions that I drop to make it fit have at least N patterns, and some choice has exactly N, however large my instructions are. Pins are never dropped.
9. Pinned or reserved patterns are blamed only for what they cost unpinned instructions that could fit in a word.
10. A pinned instruction keeps its layout, whatever else I change. So a sample that uses only pinned instructions keeps its image.
11. If I paste what `--pins` prints into that design, it's accepted, and every layout and image is the same.
12. An image is exactly the words that the report's run of that sample starts from.
13. An operand with an offset leads exactly that many words from where its label really is.
14. A design that was accepted before there were offsets gets the same answer as it did, unless its search was cut short.
15. Changing one unpinned field's width never gives a list that fits and smaller samples.
16. No unpinned field has an added bit that it could lose for nothing.

## Other rules
- Instructions that are too large for a word are named in the list's order. Any others are then reported as "the rest of the list", just as they would be by themselves, and the table has every unpinned instruction.
- Reserved patterns bind only an instruction's first word. An extension word or a word of data can be anything.
- Widths are chosen by the samples' weighted size alone: the fewest extension words, with each sample counted `weight` times, however often a line runs. That's so even if other widths would let a refused sample through.
- Space that helps no sample stays free, and is listed as remaining.
- The search's allowance of work is fixed, and no option changes it.
- Of the widths that need equally few extension words, those that take the least opcode space are chosen. A search that runs out of work may miss them. Its fields are then changed one at a time, in the list's order, until rules 15 and 16 hold, however long that takes.
- Prefixes are assigned in the list's order, each from the lowest of the smallest free blocks that will do, as if the pinned patterns were reserved. The same design always gets the same report.
- A sample is loaded at address 0 of 65,536 words, and starts there. Its registers and the rest of memory start at 0, and r0 is an ordinary register.
- Code and data share memory, so a sample can change its own code. It fails if it runs a word that's no instruction, or one beyond those that it was loaded with. That's about an instruction's first word.
- An extension word past a sample's end is read from memory, as hardware would read it: from the next address, whatever is there. Address 0 follows 65,535.
- Labels and offsets don't wrap around. A relative jump to a label 40,002 words ahead is refused, although the number -25,534 gets there, and so is a signed constant for a label above 32,767.
- An offset may have leading zeros. One above 65,535 makes the whole text an unknown label.
- A constant is judged by its final value. An offset may put it outside its field, or its kind's range, until other lines' extension words have moved its label.
- A constant that fits, or is in range, only because of its own extension word keeps that word. In four bits, on the line before `end`, a signed `"end-9"` has one that holds -7, and an unsigned `"end-2"` has one that holds 0.
- If such constants depend on each other's extension words, there's a choice of which take one. Of those choices, the one that's taken has the fewest extension words for constants that end up fitting their fields, then the fewest constants outside their kind's range, and then the fewest words. Only eight lines of a sample are tried both ways. If more are in doubt, those furthest from fitting take one first, which may miss the best choice.
- A shift by 16 or more shifts every bit out.
- Data and expected output may be written from -32,768 to 65,535. Output is printed unsigned. Of a sample that never halts, only the first 16 values are printed, with a count of the rest, and its memory doesn't grow with the steps.
- A design is refused if, with the widths that were chosen, a sample is larger than memory or a label, with any offset, is outside its constant's range. Either refusal says to try `max_bits` if that sample would assemble with the minimum fields and the pins, whatever they'd do to the other samples.
- A field that the design's format doesn't have is refused, so that a misspelling isn't ignored.
- An empty list of pins is the same as none. For a list with no instructions, `--pins` prints `[]`.
- `added` and "with the minimum fields" go by `min_bits`, even for a pinned instruction.
- `--pins` and `--image` refuse a design if any of its samples can't be assembled, even one that isn't asked for.
- A bad pin, a name for `--image` that isn't exactly one sample's, a second `--image`, and both options at once are refused even if the list is over. Samples may share a name otherwise.
- If `--max-steps` is given more than once, the last one counts.
