# Notes

## Open questions about the spec
- **What are the formats?** SPEC.md gives no layout. The pieces are modeled on IBM's variable spanned
  records and ANSI's format S, and README.md describes them. No file from a real system was at hand.
- **How long is a return's identifying header?** It's taken to be the record's first N bytes. The
  user has to give N, since a default that was too small would split headers without a word.
- **What if a lost block leaves a chain that looks sound?** If it held the last piece of one return
  and the first of the next, the marks around it still read first, last. No reader can see that from
  marks alone, so rule 2 then holds only if the sender numbers its blocks. The same goes for a block
  that's repeated or moved. Should a run without numbers warn of that?
- **Should the block before a damaged one be trusted?** It is, for the sake of rule 1. But if it lost
  bytes, as in a short read from a tape, it ends with the start of the next block, and may still look
  sound. A return is then written with another's bytes, against rule 2, even with numbers. Dropping
  such a block would cost intact returns whenever the next one is simply damaged.
- **Can a return be empty, or shorter than its header?** It's taken that it can. So with binary
  lengths and `counts=data`, a block of zeros is passed on as empty records, with no fault.
- **What should happen when the numbers go back and stay there?** The blocks are dropped and reported
  until they pass the last number used, so that no return comes out twice. That loses intact returns,
  against rule 1, if two numbered files are joined, if two blocks in a row come early, or if about
  5,000 or more blocks with decimal numbers are lost. Going on from the lower number would keep them.
- **Is a return intact if a repeated block comes between its pieces?** It's taken not to be, and is
  reported as broken. The repeat could be the start of another file, whose later numbers would then
  seem to go on with this return.

## Rules that must always hold
1. Every return that arrives intact comes out once, byte for byte and in order, unless the receiver
   has no way to take it.
2. Pieces of different returns are never joined, and no part of a broken return is written.
3. A return is split only if the receiver allows it and it doesn't fit the current block.
4. A return's identifying header is never split.
5. Every block that's written follows the receiver's block size, alignment and length convention.
6. Whatever is left out is reported, and the space that's reported is the space that was used.
7. Memory doesn't grow with the file, with a return or with the number of faults.

## Other rules
- A record that's shorter than the header, or empty, is passed on, and is never split.
- A header that can't fit an empty output block is refused before anything is read.
- With `split=never`, a record that can't fit an empty block is reported and left out.
- `split` means nothing for the input. A sender may split any record anywhere, even in its header.
- A block that's malformed anywhere, or has no pieces, is dropped whole, and breaks the open chain.
- A return that lost a middle block is reported as two broken chains, since nothing ties them.
- If the input ends inside a block, that's a fault. Its complete pieces are kept, unless it's sized.
- After a sized block whose length is impossible, the rest of the input is reported and dropped.
- A numbered block is dropped if its number is no later than the last one used, or if the block
  after it has a number between those two. A number that's half the range or more ahead counts as
  earlier. A block that's out of sequence breaks the open chain, whether or not it's dropped.
- A fault shows as much of the return's header as arrived, so the report may identify taxpayers.
- OUTPUT is replaced even if there were faults, and so it may not be the same file as INPUT, even
  by way of `-` and a redirection. The program can't see this in `cat FILE | reblock … - FILE`.
- If part of the report can't be written, the run goes on and writes OUTPUT, but exits with 3.
- If INPUT grows during a run, it's read only as far as the size that it had at the start.
- A run that's killed may leave part of its output in a hidden file beside OUTPUT, until the next.
