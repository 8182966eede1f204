# Notes

## Open questions about the spec
- **Which files does the mill have?** The spec names no format. The command reads PBM bitmaps, which
  most picture programs can write, and grids of text.
- **Which way do the threads run?** A column is taken to be a lengthwise (warp) thread and a row a
  crosswise (weft) one, as in a weaver's drawdown. A design that's stored sideways gets its number
  of shafts and its number of lifts swapped.
- **Does a thread that's never lifted need a shaft?** It's counted as needing one, so the number of
  shafts is always the number of different columns.

## Rules that must always hold
1. I get back every crossing of my design exactly as it was.
2. Two threads share a group only if they behave identically across the whole design.
3. Identical threads always share a group, so I'm never told to set up more shafts than I need.
4. An incomplete repeat at the fabric's edge stays incomplete: it's neither finished nor dropped.
5. A malformed design, or a packed file that's damaged or cut short, is refused and isn't turned
   into some other fabric.
6. A run that fails never leaves a file of mine half written.

## Other rules
- Shafts and lifts are numbered from 1, in the order in which they first appear from the top left.
- A design needs at least one crossing, and all its picks have the same length.
- A text grid may end with blank lines, but can't have one before a pick. It doesn't state its
  height, so one that has lost whole lines is read as a shorter design.
- A picture with anything after its last row, such as a second picture, is refused. A P1 picture may
  end with spaces and comments.
- Only the crossings are kept, and not a picture's comments or padding bits, or a grid's choice of
  characters and line endings.
- A file that becomes shorter while it's being read is refused, as one that can't be read.
- An existing output file is replaced, but an output that's the named input is refused.
- A pattern that's too short to save space is listed thread by thread.
- The report only says how many times smaller the packed file is if that's at least 1.1.
