# Notes

## Open questions about the spec
None.

## Rules that must always hold
1. I get back every crossing of my design exactly as it was.
2. Two threads share a group exactly when they behave identically across the whole design, so I'm
   never told to set up more shafts than I need.
3. An incomplete repeat at the fabric's edge stays incomplete: it's neither finished nor dropped.
4. A malformed design, or a packed file that's damaged or cut short, is refused and isn't turned
   into some other fabric, even if the damage is outside my sample.
5. A design whose file changes size or time while it's read is never packed as a mixture.
6. A run that fails or is stopped leaves my old output or the whole new one, never half a file.
7. When I tell a run to stop, it stops promptly and leaves no other file in my folder, and my shell
   can tell that it was stopped.
8. A loom file packs to exactly the same bytes as the grid that it weaves.
9. A loom file that I write weaves exactly my design, with no shaft to spare, and is refused if it's
   cut short anywhere.
10. A sample has exactly the crossings that my design has at those ends and picks. A range that
    doesn't fit is refused, and is never trimmed or filled out.
11. An output never replaces the input that I named, and a sample never replaces the file on standard
    input either. Any other existing file is replaced. An output of `-` isn't compared with the
    input, wherever the shell sends it.

## Other rules
### Designs
- A design needs at least one crossing, and all its picks have the same length.
- A design's size has no limit, except that `unpack` refuses more than 2^56 crossings, as an output
  that can't be written. For a sample, only its own crossings count.
- An end that's never lifted counts as a shaft, so there's a shaft for each different column.
- Shafts and lifts are numbered from 1, in the order in which they first appear from the top left of
  the design or the sample.
- A text grid may end with blank lines, but can't have one before a pick.
- A picture with anything after its last row, such as a second picture, is refused. A P1 picture may
  end with spaces and comments.
- Only the crossings are kept, and not a picture's comments or padding bits, or a grid's choice of
  characters and line endings.
- A design counts as being read until its threads have been grouped, so a save just after its last
  byte was read may be refused too.

### Loom files
- Numbers are decimal digits with no sign, up to 2^56, and `07` is the same as `7`. `Shafts` and
  `Treadles` may be 0. A list can't have an empty item, or a 0 beside another item.
- A section is empty if it has only blank lines and comments. Such a one doesn't count as coming
  twice.
- In a section of lists, a key is skipped if it starts with a letter or with any byte outside ASCII,
  as in `Color=1` or `Étiquette=1`. Any other has to be a number.
- A treadling that uses no treadle needs no `[TIEUP]`, but a tie-up's line for a treadle that no pick
  uses is checked like any other.
- A lift plan and a treadling have to agree even on shafts that have no ends.
- A file with several faults is refused for just one, which needn't be the earliest.

### Packed files
- A packed file's bytes may differ between versions, as where ties between patterns go by another
  fixed rule, so long as older files still open.
- A pattern that's too short to save space is listed thread by thread.
- A packed file that becomes shorter while it's being read is refused, as one that can't be read.
- A shaft or a lift is spare if it's unused or just like another. `unpack --wif` refuses a file that
  has one even for a sample that would have none. `pack` never writes one, and any other `unpack`
  accepts it, so it can be packed again.

### Running the command
- In a range, `07` is the same as `7`, and a number of any length may be past the edge. If `--ends`
  or `--picks` is given twice, the last one counts, as with `-o`.
- The report only says how many times smaller the packed file is if that's at least 1.1.
- A run that's stopped prints no message, except that at SIGQUIT Stet's runtime may say what it was
  waiting for. What it has already sent to standard output, a pipe, a device or an open descriptor
  such as /dev/fd/3 stays sent, even if that leads to a file.
- A signal that was ignored when the run started stays ignored, as SIGINT is after a script's `&`.
- A run that runs out of memory as it writes prints the report of Stet's runtime, in several lines.
