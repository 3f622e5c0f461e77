# reblock

Repacks variable-length records, such as tax returns, from one system's blocks into another's. It
splits records into marked pieces where it has to, leaves out the ones whose chains are broken, and
prints those and the space used. It streams, and its memory doesn't grow with a file or a record.

Build it with `stet build -o reblock`.

    reblock --from SETTINGS --to SETTINGS --header N INPUT OUTPUT

The first N bytes of a record identify it, and are kept in one piece. INPUT and OUTPUT may be `-`.

## An example
Here are three returns in blocks of 16 bytes, and the block with the end of the third is missing.
Each piece begins with a digit for its mark and four for its length.

    $ printf '00013A1:wages^^^10016B2:dividend30011s+rent^^^^^10016C3:royaltie' > in
    $ ./reblock --from block=16,length=decimal --to block=24,length=decimal --header 3 in out
    reblock: byte 48: broken chain "C3:": no last piece before the end of the input; dropped 1 piece with 11 bytes
    input:   64 bytes in 4 blocks
    output:  48 bytes in 2 blocks
    space:   25 data (52.1%), 15 control, 8 filler
    records: 2 written, 1 split
    faults:  1 broken chain, 0 damaged blocks, 0 out of sequence, 0 records too long
    $ fold -w 24 out
    00013A1:wages10011B2:div
    30016idends+rent^^^^^^^^

The report goes to standard error. The exit code is 0 if all went through, 1 if there were faults
and the other records were written, 2 for a wrong command line, and 3 if a read or a write failed.
An output file is replaced whole or not at all. A record of over 128 KiB waits in an unnamed file in
`$TMPDIR` until its last piece has arrived.

## Conventions
Join settings with commas. Only `block` is required, and the first choice of each is its default.

| Setting | Meaning |
|-|-|
| `block=SIZE` | The size of a block, up to 65535, or 9999 with decimal lengths. |
| `length=be16`, `le16`, `decimal` | How lengths are written: big-endian, little-endian or in ASCII digits. |
| `counts=all`, `data` | Whether a piece's length counts its descriptor too, or just its data. |
| `align=1`, `SIZE` | Each descriptor's offset in its block is a multiple of this, as `block` must be. |
| `split=any`, `long`, `never` | Which records the receiver takes in pieces. A `long` one doesn't fit an empty block. |
| `sized=no`, `yes` | Whether a block begins with its own length, and is only filled up to `align`. |
| `numbered=no`, `yes` | Whether blocks have numbers, from 1, which show if one is lost, repeated or moved. |

A block is its length if it's sized, its number if it's numbered, and then one or more pieces, each
a descriptor and data. Filler takes up any gaps. `block=32760,sized=yes` is modeled on IBM's VBS,
and `block=2048,length=decimal` on ANSI's format S.

| | Binary | Decimal |
|-|-|-|
| Descriptor | 2 bytes of length, the mark, a zero | the mark, 4 digits of length |
| Whole, first, middle, last | 0, 1, 3, 2 | `0`, `1`, `2`, `3` |
| Block's length, all included | 2 bytes, 2 zeros | 4 digits |
| Block's number, which wraps to 0 | 4 bytes | 4 digits |
| Filler | 0x00, or 0xff with `counts=data` | `^` |

**Some damage can't be seen.** There's no checksum, so changes that leave a well-formed file go
unnoticed. In particular, if a lost block held the end of one return and the start of the next, only
`numbered=yes` on the input shows that the pieces on either side don't belong together.

## What's proved
- The choice of where a record starts and is first cut: one that fits the current block stays whole.
  One is split only if the receiver allows it, and then its first piece has the whole header and
  fills the block.
- Pieces count as a record exactly when their marks are whole, or else first, any middles and last
  with no reported interruption. Every other piece's bytes are counted in one broken chain.
- A descriptor, a block's length and a block's number read back as they were written, and filler
  never reads as a descriptor.
- No bytes can make the code that finds a block's pieces panic. The pieces that it finds are as
  their descriptors say, lie inside the block and don't overlap.
- The numbered blocks that are used count up, and one is taken as the next only if its number says
  so, or damage came before it.

## What's only tested
Moving the bytes is only tested: that the packer follows those choices, that every sound block is
accepted, that each fault interrupts the chain, and that the totals are right. The tests compare
whole runs with a plain writer, on generated conventions and records, with blocks that are damaged,
lost, repeated or cut short. Others kill the command or fail its disk as it saves, and a script
takes a record of 260 MB through three conventions.

Speed and memory were measured by hand, on files of 1 GB. A run took from 0.3 s with records of
about 10 KB to 1.4 s with records of about 60 bytes, not counting the output's disk. It never
used more than 2 MB, even with records of 5 MB.
