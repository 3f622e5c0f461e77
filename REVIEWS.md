# Reviews

## 2027-01-09, after `fill=HH`
**Tried:** 30,000 runs against a separate writer, on random conventions and fillers, with returns
made of filler or of descriptors, and blocks that were retried, lost, wiped, cut or garbled. Also
wrong fills, the largest blocks, millions of tiny pieces, 20,000 runs of serials, slow and closed
streams, named pipes, piping it into itself, signals, two runs at once, a temporary folder that's
missing or can't take a record, and an INPUT that changes during a run. One bug was found.

### Bug: copying over INPUT during a run joins two returns, and the run exits with 0
Both files below are sound and numbered. Each return of `in` is 60 As, and each of `new` is 60 Bs.
The slow pipe only makes the timing certain.

    python3 -c '
    for f, c in ("in", "A"), ("new", "B"):
        open(f, "w").write("".join("%04d%s0020%s" % (n % 10000, "3122"[n % 4], c * 15)
                                   for n in range(1, 40001)))'
    ./reblock --from block=24,length=decimal,numbered=yes --to block=65,length=decimal \
      --header 3 in - | { sleep 1; cp new in; cat; } | fold -w 65 | uniq -c

- **Right:** only the old file's returns, or else the exit code 3, as it gives if INPUT shrinks.
  SPEC.md says that pieces from different returns are never joined. Neither file is damaged, and
  neither README.md nor NOTES.md names this limit.
- **Seen, in 3 runs of 3:** 1,578 old returns, **one of 37 As and 23 Bs that's in neither file**, and
  8,421 new ones. There were no faults, and the exit code was 0. With a length and a serial in each
  header, the false return passed both checks too. Renaming a file over INPUT does no harm.

### For the owner to decide
Each of these was seen, and could hurt a user. README.md or NOTES.md names all but the last two.

False or lost returns with **no report, and the exit code 0**:
- Without numbers, a lost block joins two returns. In decimal blocks of 16,
  `10016A1:aaaaaaaa30008bbb^^^^^^^^` gives `A1:aaaaaaaabbb`. If the lengths agree, it passes
  `--length-field` too.
- Pieces at a block's end that are overwritten with filler just vanish. With `fill=20`, blanks do it.
  If the sender puts two pieces of one return in a block, this can also join two returns, even with
  numbers, which README.md doesn't say.
- Blocks that are lost from the file's end go unnoticed, even with numbers. So does whatever is
  added to INPUT after the run has begun.

Harm that comes with a report, or a refusal:
- A byte that's lost in the last block files a false return. `A1:wage` without its `a` came out as
  `A1:wge^`, and the report only says that the block was cut short.
- A newline at the end of a decimal file holds back its last return, though that's intact.
- One lost byte can cost the whole rest of a file, since no later block is found again. So can one
  garbled number just before a damaged block: after 1, 4000 and damage, 4 and 5 were dropped.
- One serial that's too high costs every return that it jumps over.
- `cat FILE | reblock … - FILE` replaces the only copy of the returns that were dropped.
- `fill=31`, `32` and `33` are refused in large decimal blocks, though the ticket allows any byte.

Command lines that might better be refused:
- If `--expect` is given twice, the first is ignored. With `--expect 1-4 --expect 1-2` and only 1
  and 2 arriving, the list is empty and the exit code is 0. Someone whose list is too long for one
  argument may well try two.
- With `--missing log … 2>> log`, or with `2> OUTPUT`, saving that file throws the report away, and
  the exit code is 1 and not 3.

## 2027-01-09, a second review of the same code
**Tried** what the first didn't:
- 59,000 files that each had one bit changed in a descriptor, a block's prefix or its filler.
- A return of 4.6 GB with both checks, through decimal blocks and back. It came out byte for byte.
- The time taken by millions of tiny blocks or faults, and by short chains after a very long one.
- Odd file names, links, permissions, orders of options and values of `$TMPDIR`, both inside /tmp
  and outside it, where package.stet allows less.
- Streams that are non-blocking, reset, hung up or partly read, three named pipes at once, and
  OUTPUT's folder or hidden file being moved or removed during a run.
- The limits that README.md gives for block numbers.

**No new bug was found.** The one above is still there.

### For the owner to decide
Each of these was seen, and none is in the list above.

**One changed byte in a length, a mark or the filler can file a false return, even with numbers.**
README.md says that a block that looks sound is trusted, but its list of damage that can get through
has none of these. In those of the 59,000 runs that had both checks on, no false return got
through, and the report named just the serials that weren't written.
- A piece's length can take in the next return. In a numbered decimal block of 27,
  `000100013A1:wages00010B2:cc` with `13` changed to `23` gives the one return `A1:wages00010B2:cc`.
  It can take in filler too: `00013A1:wages^^^^^^^` with `17` gives `A1:wages^^^^`. Both have no
  report, and the exit code 0.
- A first piece that's marked whole is written as a return. In numbered decimal blocks of 20,
  `000100016B2:dividend000230011s+rent^^^^^` gives `B2:dividend`. The exit code is 1, but the report
  only has "no first piece" for the rest. It doesn't name B2, which isn't held back.
- With the default binary convention, `00 08 00 00` where the filler begins is a return of four
  zeros. There's no report, and the exit code is 0.
- A sized binary block whose length takes in the next block gives that block as one return,
  descriptors and all. Without numbers, the exit code can be 0.

Limits that README.md or NOTES.md names:
- Losing exactly a block's worth of bytes joins two returns, even with numbers. `A1:aaaa` and
  `B2:bbbb` gave `A1:aabb`, and the report only has a block out of sequence.
- With decimal numbers, losing 10,000 blocks gives no report, and sending a file of 6,000 blocks
  twice writes all its returns twice, with one line in the report.
- After 5,000 damaged blocks with decimal numbers, the next 5,000 are dropped too, though they're
  sound and in their right places. So are the first 5,000 of a second volume that begins at 5001.

Slips by the operator:
- If `sized=yes` is left out of `--from` for a binary file, each full block is written as one
  return, descriptors and all. If all the blocks are full, the exit code is 0.
- As with `--expect`, a second `--to` or `--missing` replaces the first with no warning. So
  `--to block=24,length=decimal --to block=32` writes binary lengths.
- If the hidden file that a killed run left is given as INPUT, with the same OUTPUT, the run deletes
  it, with whatever was dropped from it.
