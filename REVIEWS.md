# Reviews

## 2027-01-09, after `fill=HH`
**Tried:** 30,000 runs against a separate writer, on random conventions and fillers, with returns
made of filler or of descriptors, and blocks that were retried, lost, wiped, cut or garbled. Also
wrong fills, the largest blocks, millions of tiny pieces, 20,000 runs of serials, slow and closed
streams, named pipes, piping it into itself, signals, two runs at once, a temporary folder that's
missing or can't take a record, and an INPUT that changes during a run. One bug was found.

### Bug: copying over INPUT during a run joins two returns, and the run exits with 0
Both files below are sound and numbered. Each return of `in` is 60 As, and each of `new` is 60 Bs.
The slow pipe only makes the timing certain.

    python3 -c '
    for f, c in ("in", "A"), ("new", "B"):
        open(f, "w").write("".join("%04d%s0020%s" % (n % 10000, "3122"[n % 4], c * 15)
                                   for n in range(1, 40001)))'
    ./reblock --from block=24,length=decimal,numbered=yes --to block=65,length=decimal \
      --header 3 in - | { sleep 1; cp new in; cat; } | fold -w 65 | uniq -c

- **Right:** only the old file's returns, or else the exit code 3, as it gives if INPUT shrinks.
  SPEC.md says that pieces from different returns are never joined. Neither file is damaged, and
  neither README.md nor NOTES.md names this limit.
- **Seen, in 3 runs of 3:** 1,578 old returns, **one of 37 As and 23 Bs that's in neither file**, and
  8,421 new ones. There were no faults, and the exit code was 0. With a length and a serial in each
  header, the false return passed both checks too. Renaming a file over INPUT does no harm.

### For the owner to decide
Each of these was seen, and could hurt a user. README.md or NOTES.md names all but the last two.

False or lost returns with **no report, and the exit code 0**:
- Without numbers, a lost block joins two returns. In decimal blocks of 16,
  `10016A1:aaaaaaaa30008bbb^^^^^^^^` gives `A1:aaaaaaaabbb`. If the lengths agree, it passes
  `--length-field` too.
- Pieces at a block's end that are overwritten with filler just vanish. With `fill=20`, blanks do it.
  If the sender puts two pieces of one return in a block, this can also join two returns, even with
  numbers, which README.md doesn't say.
- Blocks that are lost from the file's end go unnoticed, even with numbers. So does whatever is
  added to INPUT after the run has begun.

Harm that comes with a report, or a refusal:
- A byte that's lost in the last block files a false return. `A1:wage` without its `a` came out as
  `A1:wge^`, and the report only says that the block was cut short.
- A newline at the end of a decimal file holds back its last return, though that's intact.
- One lost byte can cost the whole rest of a file, since no later block is found again. So can one
  garbled number just before a damaged block: after 1, 4000 and damage, 4 and 5 were dropped.
- One serial that's too high costs every return that it jumps over.
- `cat FILE | reblock … - FILE` replaces the only copy of the returns that were dropped.
- `fill=31`, `32` and `33` are refused in large decimal blocks, though the ticket allows any byte.

Command lines that might better be refused:
- If `--expect` is given twice, the first is ignored. With `--expect 1-4 --expect 1-2` and only 1
  and 2 arriving, the list is empty and the exit code is 0. Someone whose list is too long for one
  argument may well try two.
- With `--missing log … 2>> log`, or with `2> OUTPUT`, saving that file throws the report away, and
  the exit code is 1 and not 3.
