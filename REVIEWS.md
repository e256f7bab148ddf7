# Reviews

## 2027-01-08, at 4e46a92
I found no wrong word, layout or count, and no panic. There's one minor bug, which is about time.

### What I tried
- About 27,000 small drawn designs with offsets, pins, reserved patterns, weights and every operation, against a separate model that tries every width and placement. It checked "over by", the widths, the remaining blocks, the images, the runs and pasted pins.
- About 31,000 samples of up to 30 lines that are nearly all offsets, with the chosen widths compared with every fixed choice. About 100,000 more were built from a known placement (see question 3).
- examples/risc.json's instructions with drawn samples of up to 40,000 lines, with offsets and without. The slowest took 9 s. 24 designs with no offsets, half of them cut short, got the same report from the build before offsets.
- Odd offsets, labels that look like offsets, odd names, repeated keys, a file that's cut short, doubled or linked, a sample that fills memory, and a full disk.

### Bug: eight offsets can turn a second into six minutes
The input is an unrolled read of a table, and then eight constants that are one below their field's range. I built it to hit this, and no drawn design did.

```python
import json
def out(name, kind, bits):
    return {"name": name, "operation": "out", "constant": {"kind": kind, "min_bits": bits, "max_bits": bits}}
program = [{"op": "out", "args": [f"table+{n}"]} for n in range(9, 16384)]
program += [{"op": "outs", "args": ["table-32767"]}] * 8
program += [{"op": "halt"}, {"label": "table", "words": [0] * 16384}]
instructions = [out("out", "unsigned", 15), out("outs", "signed", 4), {"name": "halt", "operation": "halt"}]
print(json.dumps({"instructions": instructions, "samples": [{"name": "s", "program": program}]}))
```

- **Right:** a report in seconds. With the number -8 in place of each `"table-32767"`, it takes 0.9 s. README.md allows half a minute for labels that push each other out of reach, and minutes only for tens of thousands of offsets that depend on each other. Here there are eight, in 49,144 words.
- **Seen:** the report came after 378 s. The same shape took 117 s at half the size, and 28 s at a quarter.

### For the owner to decide
README.md or NOTES.md allows each of these, but they could hurt. Unless it says otherwise, `out` has an unsigned constant, and a sample ends with `halt` at the label `end`.

1. **Should a patch keep its extension word?** Store 7 at `"show+1"`, where `show` is `out 900` with `min_bits` 4. The search widens `out` to ten bits, so there's no extension word, and the store overwrites the next instruction. The run failed, but `--image` runs nothing, so it wouldn't warn. With `max_bits` 4 it outputs 7. Patching is one of the ticket's two reasons for offsets.
2. **Should a sample grow to bring a mistaken offset into range?** In four bits, seven of `out "end"` and then `out 0` take 9 words, with `end` at 8. Change the last to `out "end-15"`, which would be -7. It isn't refused: the seven other lines each get an extension word, so that `end` is 15. NOTES.md's open question is the one-line form of this, where `out "end-2"` is accepted as 0.
3. **Is eight lines enough?** In three bits, four of `out "end-14"` and then five of `out "end-7"` are refused, for a constant of -1. With extension words on just the last five, `end` is 14 and every constant is in range. With three of `"end-14"`, one `"end-13"` and five of `"end-7"`, it takes six extension words where five would do, and says that no other widths need fewer. Of the samples of 8 to 14 lines that I built to sit at their fields' edges, about one in five was refused or got a needless word. None of eight lines did.
4. **Should the search choose widths that get a design refused?** `out 900`, `out 900`, `out "end-5"` runs with `min_bits` and `max_bits` 4. Without `max_bits` the field is widened, `end` moves down, and the design is refused for a constant of -1. The message doesn't say that narrower widths would work. With offsets, this no longer takes a sample near the size of memory.
5. **Should offsets be able to use up the search on a single field?** 4,000 lines of a signed `out "end-6000"` with `min_bits` 4 get ten bits and 1,489 extension words, with 98% of the space free. Twelve bits need none. The report does say that it was cut short, and its margin is right.

## 2027-01-08, second review, at 4eaa8b5
I found no new bug. The code is as it was for the review above, so its bug and its questions stand. I didn't retry them.

### What I tried
- 360 drawn lists of 8 to 26 fields, with pins, weights and reserved patterns that break up the space. The extension words and the space used matched an exact model. Another 301 were too large for that model.
- Over 200 drawn designs of 8 to 32 fields and up to 12,000 lines with plain labels, of which 38 were cut short. A separate model agreed with the counts. No field had a spare bit, and no small change to one width beat the margin.
- examples/risc.json's instructions with listings of up to 25,000 lines in which every branch is `"start+N"` or `"end-N"`, as a disassembler might write them. The slowest took 10 s. In 110 of them, adding, removing or moving one bit never beat the margin. Where the search finished, pasted pins kept the image.
- Up to 3,000 fields among up to 1,000 reserved words (4 s at most), 32,768 instructions in one-word gaps (5 s), 100,000 samples (1 s), and chains of plain labels that push each other out of reach (21 s).
- Numbers as fractions, exponents and more than 64 bits, nulls, wrong types, a byte order mark, UTF-16 and deep nesting. Odd values for each option, samples named like options, closed input and output, and the program piped into itself.

### For the owner to decide
README.md or NOTES.md allows the first three. The numbers go on from the list above.

6. **Should a search that's cut short spend the space that it has left?** One drawn design of 32 fields and two samples of 101 lines got 454 extension words, with 2% of the space free. One more bit in one field fits there, and gives 452. The report says that it was cut short, but `--pins` prints the same layouts for wiring with no warning.
7. **Should code that a sample copies into RAM be able to run?** Load the word of a `halt`, store it at `"end+10"`, and jump there. The run ends with `FAILED: left the program`, although the image would work in hardware. An offset makes such a place easy to name, and a boot ROM does just this.
8. **Is a margin of everything enough for a very long list?** 500 unsigned fields with 12,000 drawn numbers got 123,807 extension words by weight, and "might need up to 123,807 fewer". That's true, but says nothing. The same kind of list with 250 fields was settled exactly.
9. **Should a run keep output that's never printed?** A two-line loop of `out` and `jump` takes 956 MB with `--max-steps 1000000000`, and the report shows 16 values and a count. A hundred such samples take 1 GB at the default limit. Raising the limit much further, to see whether a sample ever halts, could use up the machine's memory. I didn't go that far.
