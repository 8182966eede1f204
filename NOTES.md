# Notes

## Open questions about the spec
- **Which files does the mill have?** The spec names no format. The command reads PBM bitmaps, which
  most picture programs can write, and grids of text.
- **Which way do the threads run?** A column is taken to be a lengthwise (warp) thread and a row a
  crosswise (weft) one, as in a weaver's drawdown. A design that's stored sideways gets its number
  of shafts and its number of lifts swapped.
- **Does a thread that's never lifted need a shaft?** It's counted as needing one, so the number of
  shafts is always the number of different columns.
- **Must a cut-off text grid be noticed?** It doesn't state its height, so one that has lost whole
  lines, or is cut within its first, is packed as a smaller design. Refusing it would need a stated
  size, as a picture has.
- **Should Ctrl-C clean up?** A run that's interrupted leaves the old output whole, and beside it a
  hidden file, up to the new one's full size, until that output is next written. Handling the signal
  would remove it at once.
- **May the output replace a file that's given as standard input?** `pack - -o d < d` does, and keeps
  all its crossings. It could be refused, as a named input is.
- **Do files come from people who might be hostile?** It's assumed that they don't. The hash has no
  secret, so a picture that's made to defeat it takes quadratic time: 7 s for 1.3 MB. A random seed
  for each run would stop that. A tiny packed file can also stand for a fabric that fills the memory
  or the disk, which only a limit on a design's size would stop.
- **Does a packed file have to be the smallest possible?** It isn't always, and a motif that comes
  back later is stored again. Referring back to one would need a new version of the format.

## Rules that must always hold
1. I get back every crossing of my design exactly as it was.
2. Two threads share a group only if they behave identically across the whole design.
3. Identical threads always share a group, so I'm never told to set up more shafts than I need.
4. An incomplete repeat at the fabric's edge stays incomplete: it's neither finished nor dropped.
5. A malformed design, or a packed file that's damaged or cut short, is refused and isn't turned
   into some other fabric.
6. A run that fails never leaves a file of mine half written.

## Other rules
- Shafts and lifts are numbered from 1, in the order in which they first appear from the top left.
- A design needs at least one crossing, and all its picks have the same length.
- A text grid may end with blank lines, but can't have one before a pick.
- A picture with anything after its last row, such as a second picture, is refused. A P1 picture may
  end with spaces and comments.
- Only the crossings are kept, and not a picture's comments or padding bits, or a grid's choice of
  characters and line endings.
- A file that becomes shorter while it's being read is refused, as one that can't be read.
- An existing output file is replaced, but an output that's the named input is refused.
- `show` refuses a packed file with a shaft or lift that's unused or just like another. `pack` never
  writes one, and `unpack` accepts it, so that it can be packed again.
- `unpack` refuses a design of more than 2^56 crossings, as an output that can't be written.
- A pattern that's too short to save space is listed thread by thread.
- The report only says how many times smaller the packed file is if that's at least 1.1.
