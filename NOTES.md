# Notes

## Open questions
- **What does "help the samples most" measure?** It's taken to be their size: the fewest extension words, with each sample counted `weight` times. How often a line runs doesn't count.
- **Should space that helps no sample go to the fields anyway?** It's left free, and listed as remaining.
- **Do reserved patterns apply to extension words and data?** They're taken not to, since then some constants couldn't be encoded at all. They apply to an instruction's first word.
- **Should the widths be chosen so that every sample can be assembled?** Only extension words by weight count. So a design with a sample that just fills memory, or a label at the edge of its range, can be refused although other widths would do, and in a tie that depends on the list's order. Raising the sample's `weight` or the field's `min_bits` gets around it.
- **Should a label wrap around, as addresses do?** It doesn't, so that every operand comes back exactly. A relative jump to a label 40,002 words ahead is refused, although the number -25,534 gets there, and so is a signed constant for a label above 32,767.
- **Should a run fail if an extension word is past the program's end?** It's read from memory, so a sample whose last word is hand-coded or overwritten can pass with a constant of 0 that nobody wrote.
- **Should the designer be able to ask for a longer search?** The allowance is fixed, and a design of 30 constant fields and 150 lines can use it up. The report says so, and by how much it might have missed.

## Rules that must always hold
1. No word ever decodes as two of my instructions.
2. No instruction uses a pattern that I reserved.
3. Every operand comes back from encoding and decoding exactly as I wrote it.
4. If my minimum fields can fit, I get a layout with at least those. If they can't, I'm told by how many bit patterns I'm over.
5. No other choice of widths makes my samples smaller, unless the report says that one might.
6. The space that's listed as remaining really is free, and none is left out.
7. My samples run from their encoded words, and each operation does what the menu says.
8. If my list is over by N, any instructions that I drop to make it fit have at least N patterns, and some choice has exactly N, however large my instructions are.
9. Reserved patterns are blamed only for what they cost instructions that could fit in a word.

## Other rules
- Instructions that are too large for a word are named in the list's order. Any others are then reported as "the rest of the list", just as they would be by themselves, and the table has the whole list.
- Of the widths that need equally few extension words, those that take the least opcode space are chosen. A search that runs out of work may miss them, but even then no field has an added bit that it could lose for nothing.
- Prefixes are assigned in the list's order, each from the lowest of the smallest free blocks that will do. The same design always gets the same report.
- A sample is loaded at address 0 of 65,536 words, and starts there. Its registers and the rest of memory start at 0, and r0 is an ordinary register.
- Code and data share memory, so a sample can change its own code. It fails if it runs a word that's no instruction, or one beyond those that it was loaded with. That's about an instruction's first word: an extension word is read from the next address, whatever is there, and address 0 follows 65,535.
- A shift by 16 or more shifts every bit out.
- Data and expected output may be written from -32,768 to 65,535. Output is printed unsigned. Of a sample that never halts, only the first 16 values are printed.
- A design is refused if, with the widths that were chosen, a sample is larger than memory or a label is outside its constant's range.
- A field that the design's format doesn't have is refused, so that a misspelling isn't ignored.
