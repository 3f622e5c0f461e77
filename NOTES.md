# Notes

## Open questions about the spec
- **What are the formats?** SPEC.md gives no layout. The pieces are modeled on IBM's variable spanned
  records and ANSI's format S, and README.md describes them. No file from a real system was at hand.
- **How long is a return's identifying header?** It's taken to be the record's first N bytes. The
  user has to give N, since a default that was too small would split headers without a word.
- **What if a lost block leaves a chain that looks sound?** If it held the last piece of one return
  and the first of the next, the marks around it still read first, last. No reader can see that from
  marks alone, so rule 2 then holds only if the sender numbers its blocks.

## Rules that must always hold
1. Every return that arrives intact comes out once, byte for byte and in order, unless the receiver
   has no way to take it.
2. Pieces of different returns are never joined, and no part of a broken return is written.
3. A return is split only if the receiver allows it and it doesn't fit the current block.
4. A return's identifying header is never split.
5. Every block that's written follows the receiver's block size, alignment and length convention.
6. Whatever is left out is reported, and the space that's reported is the space that was used.
7. Memory doesn't grow with the file, with a return or with the number of faults.
