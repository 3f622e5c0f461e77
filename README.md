# reblock

reblock repacks a file of tax returns from the blocks that one system writes into the blocks that
another reads. The two may differ in block size, in alignment, in how they write lengths and in when
a return may be split. reblock leaves out any return that it can tell is broken, and reports those
and the space that it used. Its memory doesn't grow with the file or with a return.

A file is a row of *blocks*, and each block holds one or more *pieces*. A return is either one piece
that's marked whole, or a *chain* of pieces that are marked first, middle and last. Its first few
bytes are its *header*, which identifies it and is never split in the output. The program knows
nothing of tax, so its report, its help and its code call a return a *record*.

## Running it
Build the program with `stet build -o reblock`, and run it like this:

    reblock --from SETTINGS --to SETTINGS --header N [CHECKS] INPUT OUTPUT

`--from` and `--to` describe the two systems' blocks, as "Conventions" explains, and N is the size
of a header in bytes. CHECKS are the options under "Checking returns by their headers". INPUT and
OUTPUT may be `-`, for standard input and standard output.

This example repacks three returns from blocks of 16 bytes into blocks of 24. Each piece begins with
one digit for its mark and four for its length, and `^` fills the unused space. The second return,
`B2:dividends+rent`, comes in two pieces, and is cut in another place for the new blocks.

    $ printf '00013A1:wages^^^10016B2:dividend30011s+rent^^^^^00008C3:^^^^^^^^' > sent
    $ ./reblock --from block=16,length=decimal --to block=24,length=decimal --header 3 sent repacked
    input:   64 bytes in 4 blocks
    output:  48 bytes in 2 blocks
    space:   28 data (58.3%), 20 control, 0 filler
    records: 3 written, 1 split
    faults:  0 broken chains, 0 damaged blocks, 0 out of sequence, 0 records too long
    $ fold -w 24 repacked
    00013A1:wages10011B2:div
    30016idends+rent00008C3:

If the block with the end of that return is lost, it's reported, and the others still go through.

    $ printf '00013A1:wages^^^10016B2:dividend00008C3:^^^^^^^^' > sent
    $ ./reblock --from block=16,length=decimal --to block=24,length=decimal --header 3 sent repacked
    reblock: byte 16: broken chain "B2:": no last piece before the next record; dropped 1 piece with 11 bytes
    input:   48 bytes in 3 blocks
    output:  24 bytes in 1 block
    space:   11 data (45.8%), 10 control, 3 filler
    records: 2 written, 0 split
    faults:  1 broken chain, 0 damaged blocks, 0 out of sequence, 0 records too long
    $ fold -w 24 repacked
    00013A1:wages00008C3:^^^

The report goes to standard error. The exit code is 0 if all went through, 1 if there were faults
and the other returns were written, 2 for a wrong command line, and 3 if a read or a write failed.
Not all damage can be seen, so read "Limits" before you rely on a clean report.

## Conventions
A convention is a system's settings, joined with commas. Only `block` is required, and the first
choice of each other setting is its default.

| Setting | Meaning |
|-|-|
| `block=SIZE` | The size of a block, up to 65535, or 9999 with decimal lengths. |
| `length=be16`, `le16`, `decimal` | How lengths are written: big-endian, little-endian or in ASCII digits. |
| `counts=all`, `data` | Whether a piece's length counts its descriptor too, or just its data. |
| `align=1`, `SIZE` | Each descriptor's offset in its block is a multiple of this, as `block` must be. |
| `split=any`, `long`, `never` | Which returns the receiver takes in pieces. A `long` one doesn't fit an empty block. |
| `sized=no`, `yes` | Whether a block begins with its own length, and is only filled up to `align`. |
| `numbered=no`, `yes` | Whether blocks have numbers, from 1, which show if one is lost, repeated or moved. |
| `fill=HH` | The filler byte, as two hexadecimal digits in either case, such as `20` for a space or `40` for an EBCDIC blank. Its default is in the next table. |

A block is its length if it's sized, its number if it's numbered, and then one or more pieces. Each
piece is a *descriptor*, which gives its mark and its length, and then its data. *Filler* takes up
any gaps. `block=32760,sized=yes` is modeled on IBM's VBS, and `block=2048,length=decimal` on ANSI's
format S.

| | Binary | Decimal |
|-|-|-|
| Descriptor | 2 bytes of length, the mark, a zero | the mark, 4 digits of length |
| Whole, first, middle, last | 0, 1, 3, 2 | `0`, `1`, `2`, `3` |
| Block's length, all included | 2 bytes, 2 zeros | 4 digits |
| Block's number, which wraps to 0 | 4 bytes | 4 digits |
| Filler, without `fill` | 0x00, or 0xff with `counts=data` | `^` |

The two sides choose their fillers separately. An input block is damaged if a gap has any other byte,
even the usual filler, or if it has nothing but filler. A return keeps all of its own bytes, even if
it ends in the filler byte. The output's `fill` changes only its filler bytes, and not the report.

With decimal lengths, a run of the digit 1, 2 or 3 also spells a piece, such as `22222` and its data.
So on either side, those fillers are refused if a block has room for that piece. With no prefix and
`counts=all`, `fill=31` goes with blocks of up to 1110 bytes, `32` up to 2221 and `33` up to 3332.
Add the first descriptor's offset to those sizes, and 5 for `counts=data`.

A return is never empty, though some of its pieces may be. One with no data at all is reported
and counted as a broken chain. With binary lengths and `counts=data`, four zeros where a descriptor
should be make the block malformed, so all of it is dropped. Both go for files that earlier versions
of reblock wrote, too. But with `counts=data` and a filler of zeros (`fill=00`, or `30` with decimal
lengths), an empty whole piece is just filler, and its block is malformed if a piece follows it.

With `numbered=yes`, a sound block that's a byte-for-byte copy of the one directly before it is
taken for a retried write. It's dropped and reported as out of sequence, so the exit code is 1, but
it costs no return, however many copies there are. Any other repeat breaks the open chain.

## Checking returns by their headers
If each return states its length or its serial in its header, these options check them.

| Option | Meaning |
|-|-|
| `--length-field AT:WIDTH` | Where a return states its whole length in bytes, header included. |
| `--serial-field AT:WIDTH` | Where it states its serial. This and `--expect` need each other. |
| `--expect RUNS` | The serials that should arrive, such as `1-5000` or `0004-0007,0009`. Runs rise without overlapping, and each value must fit the field. |
| `--missing FILE` | Where to save the list of missing serials, or `-` for standard output. It needs `--expect`. |

A field is 1 to 18 ASCII digits, beginning AT bytes into the return, counted from 0. It must lie
within the header. A return that's broken, empty or held back isn't checked. Any other is rejected,
even if it arrived intact, for the first of these that applies:
1. `unreadable`: it's too short for a given field, or that field isn't all digits.
2. `wrong length`: its size isn't what it states.
3. `not expected`: its serial isn't in RUNS.
4. `out of order`: its serial is no higher than that of the last return written.

An expected serial is missing if no return with it was written, for any reason. The report has each
run of them, and so does FILE, one to a line. A rejected return or a missing serial gives the exit
code 1.

These returns state their length in two digits, and then their serial in three. Five were sent, but
the block with the end of 002 and the start of 003 was lost, and so was the block with 005.

    $ printf '0001207001:a1001215002:d30009ties0001510004:rent' > damaged
    $ form='--from block=24,length=decimal --to block=24,length=decimal --header 6'
    $ fields='--length-field 0:2 --serial-field 2:3'
    $ ./reblock $form $fields --expect 1-5 --missing list damaged repacked
    reblock: byte 12: rejected "15002:": wrong length: it states 15 bytes, and has 11; dropped it
    reblock: missing 002-003
    reblock: missing 005
    input:   48 bytes in 2 blocks
    output:  48 bytes in 2 blocks
    space:   17 data (35.4%), 15 control, 16 filler
    records: 2 written, 1 split
    faults:  0 broken chains, 0 damaged blocks, 0 out of sequence, 0 records too long
    checks:  1 rejected, 3 missing
    $ cat list
    002-003
    005

When those have been sent again, join the list's lines with commas to check them.

    $ printf '0002015002:dividends^^^^0002015003:royalties^^^^0001207005:e^^^^^^^^^^^^' > resent
    $ ./reblock $form $fields --expect "$(paste -s -d , list)" --missing list2 resent repacked2
    input:   72 bytes in 3 blocks
    output:  72 bytes in 3 blocks
    space:   37 data (51.4%), 15 control, 20 filler
    records: 3 written, 0 split
    faults:  0 broken chains, 0 damaged blocks, 0 out of sequence, 0 records too long
    checks:  0 rejected, 0 missing

## Files and options
An option that takes a value may be given only once. A repeat is refused, even with the same value.

An output file is replaced whole or not at all, even if there were faults. So a run is refused if
OUTPUT is the same file as INPUT, by any name, link or redirection. The list's FILE is written even
if it's empty, and may not be the same file as INPUT or OUTPUT. It too is replaced whole or not at
all, and only after OUTPUT is complete. A return or a list of over 128 KiB waits in an unnamed file
in `$TMPDIR` until it's complete.

If INPUT is an ordinary file, named or redirected, and its size or modification time changes while
it's being read, the run says so and exits with 3. OUTPUT and FILE stay as they were, and no list is
saved. Renaming another file over INPUT, or removing it, still gives the old file's returns.

If standard error is an ordinary file, the run is refused where that's also OUTPUT or FILE, by any
name, link or redirection. But `--missing -`, `/dev/stdout` or `/dev/stderr` may send the list after
the report, and anything may share a terminal, a pipe, a socket or /dev/null with the report.

A run that's killed may leave a hidden file beside OUTPUT or FILE, which the next save of that name
removes. So a run is refused if it would remove its own INPUT, OUTPUT or report that way. To rescue
such a file, rename it first, or choose another OUTPUT.

## Limits
### Damage that can get through
There's no checksum, so a block that looks sound is trusted. `--length-field` stops those of the
false returns below that have the wrong length, and `--expect` lists the returns that didn't come.
- **Without `numbered=yes` on the input,** a block that's lost, repeated or moved can go unnoticed,
  and can join pieces of different returns. That's usual if the sender fills its blocks.
- **Even with numbers,** blocks that are lost from the end of the file go unnoticed, unless that
  breaks a chain.
- **One changed byte in a length, a mark or the filler** can file a false return, even with numbers.
  A piece's length can take in the return after it, a first piece can pass for a whole one, and
  filler can pass for a piece. A sized block's length that takes in the next block can do it too,
  since that block may then pass for a return. There may be no report.
- **If bytes are missing inside a block,** a false return can still be written, even with numbers.
  That can happen in four ways:
  - The next block happens to look sound from where it now begins, or to have a complete piece
    before the input ends. That's so if just a block's worth of bytes was lost, and there may then
    be no fault at all.
  - The harmed return isn't its block's last piece, and the bytes after it still read as pieces.
  - The loss is in the file's last block, where a return can take in the filler or the piece after
    it. That block is reported as cut short, but its complete pieces are kept.
  - A later block, which is shifted too, happens to look sound.
- **Bytes that were wiped to zeros** can pass for filler if that's 0x00, as it is by default with
  binary lengths and `counts=all`. So can bytes that were overwritten with any other filler. The
  returns that were there are then lost with no report. Inside a piece, they pass for data. Pieces
  that are overwritten with filler can also join two returns, even with numbers.
- **Decimal numbers** wrap at 10,000. So a loss or a repeat of exactly that many blocks, or a
  multiple, goes unnoticed. A repeat of over 5,000 is reported as a gap, and is written again.
- **Leaving `sized=yes` out of a binary `--from`** writes each full block as a return, descriptors
  and all. If all the blocks are full, the exit code is 0.

### Sound returns that can be left out
A block that lost bytes takes in the start of the next one, and may still look sound. The damage
only shows in what follows. So a return that arrived intact is sometimes left out for safety.
- **A return that ends its block is held back** if the very next block is malformed, has an
  impossible length, or is cut short with no complete piece to keep. It's reported with its header,
  as a broken chain. A next block that's only out of sequence, or the end of the input, holds
  nothing back. This costs up to one return, of any length, for each run of damaged blocks, and that
  return was intact unless its block did lose bytes.
- **A newline at the end of a decimal file** holds back its last return in that way, since it looks
  like a block that's cut short.
- **A block that's cut short, and directly follows a damaged one, is dropped whole.** This costs the
  returns that ended in it, once in a file. They're reported only as a damaged block.
- **Blocks whose numbers go back** are reported and dropped until they pass the last number used, so
  that no return comes out twice. So run numbered files one at a time, and don't join them. The same
  happens if two blocks in a row come early, or about 5,000 or more with decimal numbers are lost.
- **One fault can cost the rest of the file.** No later block is found again after one lost byte, or
  after an impossible block length. A garbled number just before a damaged block can be trusted, and
  the numbers after it then seem to go back.

### What the checks on headers can't do
- **A join that happens to have the stated length passes.** If all returns are the same length, that
  may be usual, and only `numbered=yes` stops it. The serial in its header counts as arrived.
- **A serial that's too high costs the returns that it jumps over.** If it's in RUNS, that return is
  written, and those after it are out of order until their serials pass it. They're in the list.
- **A long list can't be passed back whole.** RUNS is one argument, which Linux limits to 128 KiB.

### What the rules on files don't catch
- **`cat FILE | reblock … - FILE` replaces the input,** and **`2>> INPUT` adds the report to it.**
  Neither is refused.
- **A change to INPUT that keeps both its size and its time passes,** and can give a false return.
- **Blocks that were already sent to a stream can't be called back.** With OUTPUT `-`, a pipe or a
  device, they may hold a false return if INPUT changed, so discard them if the exit code is 3.
- **OUTPUT may be new while FILE is still the old one,** after a kill or the exit code 3.

## What's proved
The proofs cover four steps, each by itself, and not a whole run. The next section has the gaps.

**Reading a block** (src/block.stet and src/descriptor.stet)
- Every well-formed block is accepted, with just the pieces that were sent. If an unsized one is cut
  short, its complete pieces are found. Nothing else is accepted, and no bytes can crash this step.
- A descriptor, a block's length and a block's number read back as they were written.
- Whatever `fill` is accepted, filler is never taken for a piece, nor a piece of a return for filler.
  Four zero bytes are never taken for a descriptor.

**Choosing the returns** (src/assembler.stet, src/chain.stet, src/chooser.stet, src/sequence.stet
and src/reblock.stet)
- A return is one whole piece, or else a first, any middles and a last with nothing between them.
  Nothing else is passed on to be written.
- A return that's empty or held back is left out, and counted only as a broken chain. One that the
  checks reject is counted only as rejected, and one that the receiver can't take as too long.
- Any other return is passed on once, at its true size. If it came in one piece, it keeps its bytes.
- A block that's dropped is counted as a fault, and no chain goes on across it, unless it's a retried
  write. Each chain that a piece or a dropped block shows to be broken is counted once.
- With `numbered=yes`, a chain goes on only into the block with the very next number.

**Checking returns** (src/checks.stet, src/serials.stet, src/assembler.stet and src/main.stet)
- A return is rejected just when one of the four reasons applies, and for the first that does. The
  checks see its own header, however it was cut into pieces.
- With `--length-field`, every return that's passed on is as long as it states.
- With `--expect`, the returns that are passed on have expected serials, in rising order, so none
  comes twice.
- The missing runs that are found have just the other expected serials. They rise, and no two could
  be joined.
- Saving FILE doesn't begin until saving OUTPUT has succeeded.

**Writing blocks** (src/packer.stet and src/writer.stet), if no write fails
- Joining the written pieces gives the returns that were passed on, byte for byte and in order. Each
  is marked whole, or else first, any middles and last.
- A return is split only if the receiver allows it and it would run over the end of the block that
  it begins in. Its first piece then has the whole header.
- Every block is well formed, and has the receiver's size, alignment, lengths, filler and number.
- The totals of blocks, returns, splits, data, control and filler are those of the written blocks.

## What's only tested
The proofs don't show any of these:
- **The right blocks are used.** Each block that's well formed and in sequence is used, and one
  whose number repeats or goes back is dropped. So without `--expect`, it's only tested that a
  repeated block doesn't give its returns twice.
- **A return that came in pieces keeps its bytes,** including its header's, until they're written.
  It's checked at run time that the right number of them are passed on.
- The input is cut into blocks, and each of their pieces is handed on. The open chain is broken and
  counted at an impossible length, a block that's cut short or the end of the input.
- The program tells which returns to hold back, whether a block follows damage, and whether it's a
  retried write. So it's only tested that no return is written from the end of the block before a
  damaged one, and that a retried write changes no output.
- Each block is filled, so that a return has no more pieces than it needs.
- The blocks get into OUTPUT, including the last one, and the missing runs get into the report, the
  totals and FILE.
- The command line is read correctly, including the settings, RUNS and the fields' places.
- The program tells whether two names are one file, whether a save would remove a file that the run
  is using, and whether INPUT changed during the run.
- The exit code, the input's totals, and all that the report prints are right.
- Changing the output's `fill` moves no piece and changes no report.
- The formats are those in the tables above. The proofs use the code's own definitions of a
  descriptor's bytes, the usual filler, where a block's pieces begin, where numbers wrap, and
  rounding to an alignment, which is assumed not to overflow.
- Memory doesn't grow, and a wide run of serials takes no longer than a narrow one.

## How it's tested
`stet prove --thorough` checks the proofs, and `stet test --thorough --scripts` runs all the tests.

Whole runs are compared with a plain writer and a plain reader, on generated conventions and
returns. One sender fills its blocks, and another splits anywhere, even into empty pieces. Blocks
are damaged, lost, retried, repeated, moved or cut short, lose bytes, or have any marks and numbers
at all. The checks are compared with plain ones, on returns whose lengths and serials slip.
Simulated runs kill the command or fail its disk as it saves, and change INPUT before each file
operation in turn.

The scripts in test/ try the built program:
- large.py takes a return of 260 MB through five conventions.
- same_file.py, list_file.py and report_file.py give one file as two of INPUT, OUTPUT and FILE, or
  as standard error and one of the last two, by names, links and redirections.
- absent_input.py gives an INPUT that isn't there, and changing_input.py changes it during a run.
- leftovers.py kills runs, and gives the hidden files that they leave to later ones.
- memory.py fails if the program grows by more than 4 MB on a return or a broken chain of 65 MB, a
  return that's held back, a block that's retried 1,000 times, millions of pieces, half a million
  faults or a list of half a million runs. It needs Linux's /proc, and is skipped without it. By
  hand, none of those runs used more than 2 MB.

Speed was measured by hand, on files of 1 GB. A run took from 0.3 s with returns of about 10 KB to
1.4 s with returns of about 60 bytes, not counting the output's disk. With both fields, the
short returns took about twice as long, and the long ones about the same.
