# Notes

## Open questions about the spec
None.

## Rules that must always hold
"Limits" in README.md has the damage and the uses of files that the program can't see or undo.

1. Every return that arrives intact comes out once, byte for byte and in order, unless the receiver
   has no way to take it. The exceptions are a return that's held back, those in a block that's cut
   short right after a damaged one, those in blocks whose numbers go back, and one that the checks
   on its header reject. Asking for a return again is cheap, and filing a false one is not.
2. Pieces of different returns are never joined, and no part of a broken return is written, as far
   as the input can show it. Nor is a return written that's empty, or that's taken from the end of
   the block just before one that's dropped whole as damaged.
3. A return is split only if the receiver allows it and it doesn't fit the current block, and its
   identifying header is never split.
4. Every block that's written follows the receiver's block size, alignment, length convention and
   filler.
5. Filler and data are never confused. A return keeps all of its own bytes, even if they're all the
   filler byte, and filler is never taken for a piece. Changing the output's `fill` changes only its
   filler bytes, so it moves no piece and changes no report.
6. Whatever is left out is reported, and the space that's reported is the space that was used.
7. Memory doesn't grow with the file, with a return, with the number of faults or with the list of
   missing serials. A wide run of serials takes no longer than a narrow one.
8. Writing any block of a sound numbered file twice in a row changes no byte of the output.
9. With `--length-field`, every return that's written is as long as it states, however it was cut
   into pieces.
10. With `--expect`, each expected serial is either in the output exactly once or in the list, never
    both, and no other serial is in either.
11. The list's FILE is replaced whole or not at all, and only after OUTPUT is complete. If INPUT's
    size or time changed while it was being read, the run fails and replaces neither.
12. A run never removes its INPUT, or throws away its own report.
13. No option that's given is silently replaced by another.

## Other rules
### Blocks
- `split` means nothing for the input. A sender may split any return anywhere, even in its header.
- A block that's malformed anywhere, or has no pieces, is dropped whole, and breaks the open chain.
- If the input ends inside a block, that's a fault. Its complete pieces are kept, unless it's sized
  or directly follows a damaged block. Then it's dropped whole, as one damaged block. If it's
  dropped as out of sequence, it holds a return back, even if it has complete pieces.
- A numbered block is dropped if its number is no later than the last one used, or if the block
  after it has a number between those two. A number that's half the range or more ahead counts as
  earlier. A block that's out of sequence breaks the open chain, whether or not it's dropped,
  unless it's a retried write.

### Returns
- A header that can't fit an empty output block is refused before anything is read.
- A return that's shorter than the header is passed on if it has any fields that are given, and is
  never split.
- A complete return that's left out is reported and counted once, for the first of these that
  applies: it's empty, it's held back, it's rejected, or it's too long. It's too long if it can't
  fit an empty block with `split=never`.
- A return that lost a middle block is reported as two broken chains, since nothing ties them.
- The two fields may overlap.
- A value in RUNS fits the field if its number does, whatever zeros it begins with. Runs may touch,
  as in `2-3,4`. An empty RUNS is refused.

### The report
- A fault shows as much of the return's header as arrived, so the report may identify taxpayers.
- A missing run is reported as soon as a later serial is written, or else at the end of the input,
  so its line stands among those of the other faults.
- A run that finds INPUT changed prints no totals. The faults that it has reported by then may be
  false.
- If part of the report can't be written, the run goes on and writes OUTPUT, but exits with 3.
- If the list can't be kept or saved, the run still writes OUTPUT and the whole report, leaves FILE
  as it was, and exits with 3.

### Files
- OUTPUT or FILE may share a terminal or a socket with INPUT, if one of the two is given as `-`. But
  FILE may not be OUTPUT even if that's a pipe, a terminal or `-`. If a clash only shows once OUTPUT
  is written, as on a disk that ignores case, FILE is refused then.
- FILE may be standard error's file only as `-`, /dev/stdout, /dev/stderr, /dev/fd/N,
  /proc/self/fd/N or a direct link to one. The list then follows the report, even after
  `> log 2> log`.
- An INPUT that isn't there is reported just as it is without `--missing`, unless FILE is plainly
  where INPUT's name or link leads. That's refused as the same file.
- A hard link to a killed run's hidden file may be INPUT, since clearing the hidden name away
  doesn't remove it.
- A closed pipe gives the exit code 3 for `--missing -`. If it's named as /dev/stdout, it ends the
  program with 141, as it does for OUTPUT.
