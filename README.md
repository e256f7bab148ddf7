# Room in the Opcode

Room in the Opcode is a command for someone who is designing a sixteen-bit processor, and has more instructions in mind than sixteen bits can comfortably hold. You give it a wish list of instructions and some sample programs. It gives each instruction a **prefix**, the bits that identify it, and widens the constant fields that make your samples smallest. It then runs the samples in that encoding, and prints the bit layouts and the space that remains. If the list can't fit, it says by how many bit patterns you're over.

## Trying it

From the project's folder, build the command and run it on the small example:

```sh
stet build -o tmp/opcode-room
tmp/opcode-room examples/countdown.json
```

That file is a **design**. It has five instructions, and one sample that counts down from 900:

```json
{
  "reserved": ["11xx xxxx xxxx xxxx"],
  "instructions": [
    {"name": "li", "operation": "move", "register_bits": [4], "constant": {"kind": "unsigned", "min_bits": 4}},
    {"name": "addi", "operation": "add", "register_bits": [4, 4], "constant": {"kind": "signed", "min_bits": 4}},
    {"name": "bnz", "operation": "bne", "register_bits": [4], "constant": {"kind": "relative", "min_bits": 8}},
    {"name": "out", "operation": "out", "register_bits": [4]},
    {"name": "halt", "operation": "halt"}
  ],
  "samples": [
    {"name": "countdown", "output": [900, 600, 300], "program": [
      {"op": "li", "args": ["r1", 900]},
      {"label": "loop", "op": "out", "args": ["r1"]},
      {"op": "addi", "args": ["r1", "r1", -300]},
      {"op": "bnz", "args": ["r1", "loop"]},
      {"op": "halt"}
    ]}
  ]
}
```

The command prints this report:

```text
Layouts
  name  operation  layout               patterns  constant  bits  added  in one word
  li    move       10kk kkkk kkkk aaaa    16,384  unsigned    10     +6  0 to 1022
  addi  add        0000 kkkk bbbb aaaa     4,096  signed       4     +0  -7 to 7
  bnz   bne        0001 kkkk kkkk aaaa     4,096  relative     8     +0  -127 to 127
  out   out        0010 0000 0000 aaaa        16
  halt  halt       0010 0000 0001 0000         1

  a, b and c are the registers, in order, and k is the constant. An extension word
  follows if k is 11...1 in an unsigned field, or 10...0 in any other.

Opcode space
  assigned   24,593  37.5%
  reserved   16,384  25.0%
  remaining  24,559  37.5%

Remaining blocks
  01xx xxxx xxxx xxxx  16,384  room for 14 operand bits
  0011 xxxx xxxx xxxx   4,096  room for 12 operand bits
  0010 1xxx xxxx xxxx   2,048  room for 11 operand bits
  0010 01xx xxxx xxxx   1,024  room for 10 operand bits
  0010 001x xxxx xxxx     512  room for 9 operand bits
  0010 0001 xxxx xxxx     256  room for 8 operand bits
  0010 0000 1xxx xxxx     128  room for 7 operand bits
  0010 0000 01xx xxxx      64  room for 6 operand bits
  0010 0000 001x xxxx      32  room for 5 operand bits
  0010 0000 0001 1xxx       8  room for 3 operand bits
  0010 0000 0001 01xx       4  room for 2 operand bits
  0010 0000 0001 001x       2  room for 1 operand bit
  0010 0000 0001 0001       1  room for 0 operand bits

Samples
  name       weight  words  extensions  steps  fetches  result
  countdown       1      6           1     11       14  halted, with the expected output

  Extension words, by weight: 2 with the minimum fields, and 1 with these.
  No other widths need fewer.

Output
  countdown: 900 600 300
```

For a larger design with three samples, try examples/risc.json.

## Reading the report

A constant that's too large for its field goes in an **extension word**, which follows the instruction. One value of each field is set aside to say so. Four bits therefore hold 0 to 14, or -7 to 7, and anything else takes a second word. In the example, `li` was widened from four bits to ten so that it holds 900. There was no room for `addi` to hold -300, so that takes an extension word.

The command searches for the widths that need the fewest extension words. "No other widths need fewer" means that it found them. The search has a fixed allowance of work, and is **cut short** if that runs out. The best widths so far are then improved one field at a time, until no single change helps. The report says that other widths might need up to some number fewer, and that number is its **margin**.

## Options and exit codes

The command reads standard input if you name no file.

- `--max-steps N` stops a sample after N instructions, which is ten million by default.
- `--pins` prints the layouts in a form that lets you keep them, in place of the report.
- `--image NAME` prints that sample's words, in place of the report.

The exit code is 0 if all is well, 1 if the list doesn't fit, 2 if the input can't be used, 3 if a sample fails, and 4 if the output couldn't be written.

## Writing a design

**`reserved`** lists words that no instruction may begin with. Each pattern is sixteen of `0`, `1` and `x`, where `x` is either bit and can go anywhere. An extension word or a word of data can still be anything.

**`instructions`** is the wish list. Each has a `name`, and an `operation` from [the menu](#the-menu). Its operands are its registers, and then its constant if it has one.
- `register_bits` has the width of each register field, from 0 to 8. A field of no bits always means r0, as an accumulator does.
- `constant` has a `kind`, its `min_bits` and, if you like, its `max_bits`. The kind is `unsigned` (0 to 65,535), `signed` (-32,768 to 32,767), or `relative`, which is signed and is added to the instruction's own address.

**`samples`** are the programs. A line has an `op` with its `args`, or `words` of data, and may have a `label`. A label can stand for any constant, if its address or distance is in that kind's range. If a sample gives its `output`, the run has to match it. Its `weight`, from 0 to 65,535 and 1 by default, is how many times its size counts. The design is refused if, with the widths that were chosen, a sample is larger than memory or a label is outside its kind's range.

**Code that a sample copies needs room.** Code runs only within the words that the sample was loaded with, and a jump beyond them fails as `left the program`. If a sample copies code and then runs it, set room aside for the copy with `words`.

### Offsets

A label can take an **offset**, which is `+` or `-`, and then a decimal number of words from 0 to 65,535, with no spaces. These lines read the third word of a table, which is 30, and its last, which is 40:

```json
{"op": "ld", "args": ["r1", "table+2"]},
{"op": "ld", "args": ["r2", "end-1"]},
{"op": "halt"},
{"label": "table", "words": [10, 20, 30, 40]},
{"label": "end"}
```

- An offset counts words and not lines, so `"show+1"` is the extension word of the instruction at `show`, if it has one. The place needn't be inside the sample, but the address or distance has to be in the kind's range.
- If the whole text is a label of the sample, it means that label. Otherwise the offset begins at the last sign.
- A constant is judged by its final value, once extension words have moved its label. It may fit its field, or be in its kind's range, only because of its own extension word, and it then keeps that word.
- A line is **in doubt** if its constant is outside its field, but other lines' extension words might bring it in. Up to eight lines of a sample are tried with an extension word and without, counting any with plain labels that could settle a doubt. With more than that, the sample may get extension words that some other placement would avoid, or be refused where another would be in range.
- **Widening may remove an extension word that you meant to patch.** If `show` is `out 900` and its field grows to ten bits, `"show+1"` is the next instruction, and nothing warns you. A `max_bits` or a pin that's too narrow for the constant keeps the word.
- Wider fields mean fewer extension words, which can leave an offset out of range. If a refused sample would assemble with each unpinned field at its `min_bits`, the message ends with `; it assembles with the minimum fields, so try max_bits`.

## From a design to a ROM

Any change to a design can move every layout. A **pin** fixes an instruction's layout, so that it stays as you wired it.

1. Change the design until you like its report.
2. Print its pins, by `tmp/opcode-room --pins examples/countdown.json`:

```json
[
  {"name": "li", "layout": "10kk kkkk kkkk aaaa"},
  {"name": "addi", "layout": "0000 kkkk bbbb aaaa"},
  {"name": "bnz", "layout": "0001 kkkk kkkk aaaa"},
  {"name": "out", "layout": "0010 0000 0000 aaaa"},
  {"name": "halt", "layout": "0010 0000 0001 0000"}
]
```

3. Paste that into the design as `"pins": [...]`, in place of any pins that it had, and wire your decoder. You can leave out the instructions that you haven't wired.
4. Add instructions and samples as you like. A pinned instruction keeps its layout, so a sample that uses only pinned instructions keeps its words.
5. Print a sample's words for your ROM, by `tmp/opcode-room --image countdown examples/countdown.json`. They're in hex, from address 0:

```text
b841
2001
0811
fed4
1fd1
2010
```

**`pins`** can be in any order. A layout is written as the report prints it, ignoring spaces and underscores: the prefix, any `k`s, and then exactly that instruction's register fields. The design is refused if a pin names no instruction or one that's already pinned, isn't such a layout, has a number of `k`s that the instruction doesn't allow, or shares a word with a reserved pattern or another pin.

The other instructions get the best widths that the pins allow, and prefixes from the space that's left. The report gets a `pinned` column, and counts pinned patterns as assigned.

Neither option runs a sample, so firmware that never halts is fine. They can't be given together. `--image` can be given only once, and needs a name that exactly one sample has. If the list doesn't fit, its report goes to standard error, and nothing to standard output.

## A list that doesn't fit

"Over by N" means that the instructions you drop to make the list fit have at least N bit patterns, and that some choice of them has exactly N.

An instruction is too large for a word if its register bits and `min_bits` add up to more than 16. The report names each of those, and then judges the rest of the list without them:

```text
The list is over by 131,072 bit patterns.
addi has 17 operand bits, too many for a word, so none of its 131,072 patterns fits.
The rest of the list fits.

  name  operand bits  patterns
  addi            17   131,072
  halt             0         1
```

An instruction needs every word under its prefix, so reserved patterns can break up the space and keep it out although enough patterns are left. The report says so when that adds to N.

Pins are never dropped. With pins, the report is of the unpinned instructions alone, as if the pinned patterns were reserved. A last line above the table says whether rewiring would help: `Without the pins, the list fits.`, or by how much it would still be over.

## The menu

`x` is the last operand, which is a register or the constant. `a` and `b` are registers. Values have sixteen bits and wrap around, and an address counts words.

| Operation | Operands | What it does |
|-|-|-|
| `add` `sub` `mul` `and` `or` `xor` | a, b, x or a, x | a = b op x, or a = a op x |
| `shl` `shr` `sar` | a, b, x or a, x | the same, shifting left, right, or right with the sign |
| `slt` `sltu` | a, b, x or a, x | the same, giving 1 if less than x, signed or unsigned, and otherwise 0 |
| `move` `not` `neg` | a, x | a = x, its complement, or its negative |
| `load` `store` | a, b, x or a, x | reads a from, or writes it to, the address b + x, or just x |
| `beq` `bne` `blt` `bge` `bltu` `bgeu` | a, b, x or a, x | compares a with b, or with 0, and goes to x if that holds |
| `jump` | x | goes to x |
| `call` | a, x | puts the next instruction's address in a, and goes to x |
| `out` | x | outputs x |
| `nop` `halt` | | does nothing, or ends the run |

## What's proved, and what's only tested

The proofs begin once the JSON has been read into records and the pins' layouts into prefixes, and end before anything is printed. "Decodes" means by the program's own decoder: that it reads the bits as the printed layouts show them is only tested. The proofs are about runs that finish: nothing proves that the program never panics, or that its searches end.

These are proved of every encoding that the program can make:
- No word matches the prefixes of two instructions.
- No reserved word matches a prefix, or decodes as an instruction.
- Each instruction's layout has its own register widths, in order, and its own kind of constant. The constant's width is from `min_bits` to `max_bits`, even if the search is cut short.
- A pinned instruction has exactly its pin's prefix, and so its pin's width of constant, whatever else the design has.
- An instruction that's encoded decodes as itself with the same operands, for any registers that fit their fields and any constant in its kind's range. That holds with an extension word or without.
- The remaining blocks hold each word that's neither reserved nor an instruction exactly once, and no other word.

These are proved of every list:
- Its pins are refused for sharing a word exactly when some word is in two of them, or is both pinned and reserved.
- It's reported as over only if no assignment of prefixes at all could keep its pins and fit the others' minimum fields. Otherwise the widths that are chosen fit, and every instruction gets a prefix.
- If it's over by N, then however you cut its unpinned instructions down to fit, those that go have at least N patterns. Some way of cutting them loses exactly N. The number after "Without the pins" means the same, with any instruction allowed to go.
- If it's over, the counts of the patterns that it needs and that are free are right. What it needs leaves out the instructions that are pinned or too large for a word. Those that are too large add just their own patterns to N.

These are proved of every sample:
- Its words are its lines, end to end. Data is as you gave it, and each instruction decodes as the one that you named, with your registers and your constant. A label stands for the address where its line really is, or for the distance to it if the constant is relative. An offset leads exactly that many words from there.
- A constant's text means the label that has that whole name, if there is one. Otherwise it's read as a label, a sign and the digits of a number up to 65,535.
- A constant that's outside its field's "in one word" range has an extension word. One that's inside has none, unless it has an offset, when it may have one anyway. Where offsets allow several placements, this rule is checked on each one that's tried.
- `--image` takes those words from the sample that you named, and the report's run starts from them too. Neither `--image` nor `--pins` runs a sample.
- Once its names are looked up, it's refused only if it's larger than memory or a constant, such as a label's, is outside its kind's range. That's judged with the widths and the extension words that the program chose, so a sample can be refused although other choices would work.
- Its run decodes each instruction from memory, with any extension word, and does what the menu says. Its ending and its counts of steps and fetches are that run's. So is its output: all of it if the run ends, and otherwise the first 16 values and a count of the rest. The menu is written out for that proof in src/semantics.stet. That it matches the table above is only tested, by a separate plain interpreter and cases worked by hand.
- A run that's stopped by `--max-steps` gathers at most 2 MB of output, however many steps it takes, and keeps only those 16 values. That nothing else grows with the steps was only measured.

These are only tested:
- The widths are the best that keep the pins, or within the margin that the report gives, and its counts of extension words by weight are right. On thousands of small designs, with registers, data, labels and pins, they're compared with every choice of widths, also when they're searched in the quicker way that long lists are. So are thousands with offsets, whose sizes come from the program's own placing. Lists of up to 3,000 fields, with no labels, pins or reserved patterns, are compared with a plain knapsack.
- Even if the search is cut short, no one unpinned field has another width that fits and makes the samples smaller, or a narrower one that leaves them as small. Every such change is tried on thousands of drawn designs, with offsets and without.
- A sample with no offsets gets as few extension words as its labels allow. One with offsets is placed, if it can be, so that only its oversized constants have one, even if that takes more words. Drawn samples of up to eight lines are compared with every placement. With nine lines, the program can already miss such a placement.
- Long chains of extension words, each of which pushes another label out of reach, take seconds at most, even behind eight offsets in doubt.
- A refusal says to try `max_bits` exactly when the refused sample assembles with the minimum fields.
- The report names the right instructions as too large, and blames the pinned or reserved patterns only when the counts call for it.
- What `--pins` prints is accepted when it's pasted in, and gives the same layouts and images. A sample that uses only pinned instructions keeps its image when more is added to the design. Both are tried on drawn designs.
- The JSON and the text of reserved patterns and pins are read correctly, and a pin with a bad name or layout is refused. A well-formed design isn't refused there, or when its names are looked up.
- The report, the pins and an image are printed correctly, a run is compared with its expected output, and the exit code is right. Words that are put together from the printed layouts are decoded, and the printed blocks are compared with the reserved patterns as they were written.

## What can be slow

The search's allowance of work takes a few seconds to use up. Where a few dozen constant fields compete for the space, fewer than a hundred uses of labels can be enough to cut it short, and so can many hundreds of fields with no labels.

Placing a sample's labels is never cut short. Even if each extension word pushes one more label out of reach, that takes seconds at most for a sample that fills memory. But tens of thousands of lines in doubt can take minutes.

Improving one field at a time, after a search is cut short, has no allowance. It places each sample that uses the field again for each width that might help. That's slow for a sample with thousands of offsets that depend on each other, such as `"end-6000"` on every line, and more so the more fields it uses:
- With one field, 4,000 such lines take a few seconds.
- With 300 fields, 3,000 lines can take 20 seconds, and 10,000 can take eight minutes. It depends on the offsets, and 2,000 lines of `"end-3000"` took over three minutes.
- With just three fields, 30,000 lines can take over a quarter of an hour.

Pinning those fields, or setting their `max_bits` to their `min_bits`, leaves nothing to try.

Tens of thousands of pins that are scattered over the space take several seconds, as that many reserved patterns do.

A sample that ends after more than 1,048,576 values of output is run twice, so that one that never ends needn't keep them.
