# Notes

## Open questions about the spec
None.

## Rules that must always hold
1. Every return that arrives intact comes out once, byte for byte and in order, unless the receiver
   has no way to take it. The exceptions are a return that's held back, those in a block that's cut
   short right after a damaged one, those in blocks whose numbers go back, and one that the checks
   on its header reject. Asking for a return again is cheap, and filing a false one is not.
2. Pieces of different returns are never joined, and no part of a broken return is written, as far
   as the input can show it. README.md has the limits.
3. A return is split only if the receiver allows it and it doesn't fit the current block.
4. A return's identifying header is never split.
5. Every block that's written follows the receiver's block size, alignment, length convention and
   filler.
6. Whatever is left out is reported, and the space that's reported is the space that was used.
7. Memory doesn't grow with the file, with a return, with the number of faults or with the list of
   missing serials. A wide run of serials takes no longer than a narrow one.
8. No return is written that's empty, or that's taken from the end of the block just before one
   that's dropped whole as damaged.
9. Writing any block of a sound numbered file twice in a row changes no byte of the output.
10. With `--expect`, each expected serial is either in the output exactly once or in the list, never
    both, and no other serial is in either.
11. With `--length-field`, every return that's written is as long as it states, however it was cut
    into pieces.
12. The list's FILE is replaced whole or not at all, and only after OUTPUT is complete.
13. Changing the output's `fill` changes only its filler bytes. Every piece stands where it did, and
    the report is the same.
14. A return keeps all of its own bytes, even where it ends in the filler byte or has nothing else.
    Filler is never taken for a piece.
15. If INPUT's size or time changed while it was being read, the run fails and replaces no file.
16. No option that's given is silently replaced by another.
17. A run never removes its INPUT, or throws away its own report.

## Other rules
- The formats are those in README.md. A return's header is its first N bytes, and N has no default.
- Input without numbers is neither refused nor warned about.
- Blocks whose numbers go back are dropped until they pass the last one used, so that no return
  comes out twice.
- A record that's shorter than the header is passed on if it has any fields that are given, and is
  never split.
- An empty record that ends the block before a damaged one is reported once, as empty.
- A header that can't fit an empty output block is refused before anything is read.
- With `split=never`, a record that can't fit an empty block is reported and left out.
- `split` means nothing for the input. A sender may split any record anywhere, even in its header.
- A block that's malformed anywhere, or has no pieces, is dropped whole, and breaks the open chain.
- The input's `fill` is its only filler. Any other byte in a gap, even the usual filler, makes the
  block malformed.
- `fill=31`, `32` and `33` are refused on both sides wherever they spell a piece that fits a decimal
  block, as the owner decided. README.md has the sizes.
- Where filler spells an empty record's descriptor, as `fill=30` does with decimal lengths and
  `counts=data`, it's filler, since no return is empty. A piece after it makes the block malformed.
- A return that lost a middle block is reported as two broken chains, since nothing ties them.
- If the input ends inside a block, that's a fault. Its complete pieces are kept, unless it's sized
  or directly follows a damaged block. Then it's dropped whole, as one damaged block. The pieces are
  kept even though the block may have lost bytes in its middle, as the owner decided.
- A block that's both cut short and dropped as out of sequence holds a return back, even if it has
  complete pieces, since none of them is kept.
- A return isn't held back if its block is written twice, and the block after the copy is damaged.
  The very next block is only out of sequence, and shows that no bytes were lost.
- A return that's held back counts as one broken chain and nothing else, even if it's too long.
- After a sized block whose length is impossible, the rest of the input is reported and dropped.
- A numbered block is dropped if its number is no later than the last one used, or if the block
  after it has a number between those two. A number that's half the range or more ahead counts as
  earlier. A block that's out of sequence breaks the open chain, whether or not it's dropped,
  unless it's a retry: a sound, byte-for-byte copy of the block directly before it.
- A fault shows as much of the return's header as arrived, so the report may identify taxpayers.
- OUTPUT is replaced even if there were faults, and so it may not be the same file as INPUT, even
  by way of `-` and a redirection. The program can't see this in `cat FILE | reblock … - FILE`.
- If part of the report can't be written, the run goes on and writes OUTPUT, but exits with 3.
- A run that finds INPUT changed prints no totals. The faults that it has reported by then may be
  false.
- A run that's killed may leave part of its output in a hidden file beside OUTPUT, until the next.
  A hard link to that file may be INPUT, since clearing the hidden name away doesn't remove it.
- A return that's broken, empty or held back isn't checked. Any other is rejected for the first of
  these that applies: unreadable, wrong length, not expected, out of order. It then counts as
  rejected and nothing else, even if it's too long.
- Only a return that's written makes later ones out of order. One that's rejected or too long
  doesn't, and its serial may still come again.
- The two fields may overlap.
- A value in RUNS fits the field if its number does, whatever zeros it begins with. Runs may touch,
  as in `2-3,4`. An empty RUNS is refused.
- A missing run is reported as soon as a later serial is written, or else at the end of the input,
  so its line stands among those of the other faults.
- FILE may not be OUTPUT even if that's a pipe, a terminal or `-`, nor INPUT, on OUTPUT's terms.
  If that only shows once OUTPUT is written, as on a disk that ignores case, it's refused then.
- FILE may be standard error's file only as `-`, /dev/stdout, /dev/stderr, /dev/fd/N,
  /proc/self/fd/N or a direct link to one. The list then follows the report, even after
  `> log 2> log`.
- An INPUT that isn't there is reported just as it is without `--missing`, unless FILE is plainly
  where INPUT's name or link leads. That's refused as the same file.
- If the list can't be kept or saved, the run still writes OUTPUT and the whole report, leaves FILE
  as it was, and exits with 3.
- A closed pipe gives the exit code 3 for `--missing -`. If it's named as /dev/stdout, it ends the
  program with 141, as it does for OUTPUT.
