# Notes

## Open questions about the spec
None.

## Rules that must always hold
1. I get back every crossing of my design exactly as it was.
2. Two threads share a group only if they behave identically across the whole design.
3. Identical threads always share a group, so I'm never told to set up more shafts than I need.
4. An incomplete repeat at the fabric's edge stays incomplete: it's neither finished nor dropped.
5. A malformed design, or a packed file that's damaged or cut short, is refused and isn't turned
   into some other fabric.
6. A run that fails never leaves a file of mine half written.
7. When I stop a run, my folder has the old output or the whole new one, and nothing else from that
   run.
8. When I tell a run to stop, it stops promptly, and my shell can tell that it was stopped.
9. A loom file packs to exactly the same bytes as the grid that it weaves.
10. A loom file that I write weaves exactly my design, with no shaft to spare.
11. A loom file that I write is refused if it's cut short anywhere.
12. A sample has exactly the crossings that my design has at those ends and picks.
13. A range that doesn't fit my design is refused, and is never trimmed or filled out.
14. A design whose file changes size or time while it's read is never packed as a mixture.
15. A sample never replaces the file that it's taken from, whether that's named or is standard input.

## Other rules
- A design is a PBM picture, a text grid or a loom file (WIF), and its columns are the ends.
- An end that's never lifted counts as a shaft, so there's a shaft for each different column.
- Shafts and lifts are numbered from 1, in the order in which they first appear from the top left.
- A design needs at least one crossing, and all its picks have the same length.
- A text grid is as high as the lines that it has, so one that has lost whole lines, or is cut
  within its first, packs as a smaller design.
- A text grid may end with blank lines, but can't have one before a pick.
- A picture with anything after its last row, such as a second picture, is refused. A P1 picture may
  end with spaces and comments.
- Only the crossings are kept, and not a picture's comments or padding bits, or a grid's choice of
  characters and line endings.
- A loom file's numbers are decimal digits with no sign, up to 2^56, and `07` is the same as `7`.
  `Shafts` and `Treadles` may be 0. A list can't have an empty item, or a 0 beside another item.
- A loom file's section is empty if it has only blank lines and comments. Such a one doesn't count
  as coming twice.
- In a loom file's section of lists, a key is skipped if it starts with a letter or with any byte
  outside ASCII, as in `Color=1` or `Étiquette=1`. Any other has to be a number.
- A line such as `[see below` or `[x]=[y]` is skipped in a section that's skipped.
- A treadling that uses no treadle needs no `[TIEUP]`.
- A tie-up's line for a treadle that no pick uses is checked like any other.
- A lift plan and a treadling have to agree even on shafts that have no ends.
- A loom file with several faults is refused for just one, which needn't be the earliest.
- A sample's loom file has just the shafts and lifts that the sample needs, numbered from its own top
  left. Threads that only differ outside the sample share a group there.
- In a range, `07` is the same as `7`, and a number of any length may be past the edge. If `--ends`
  or `--picks` is given twice, the last one counts, as with `-o`.
- A damaged packed file is refused even if the damage is outside the sample.
- A packed file that becomes shorter while it's being read is refused, as one that can't be read.
- A design counts as being read until its threads have been grouped, so a save just after its last
  byte was read may be refused too.
- An existing output file is replaced, but an output that's the named input is refused. A run with
  neither `--ends` nor `--picks` may replace a file that's given as standard input.
- An output of `-` is never compared with the input, wherever the shell sends it.
- A run that's stopped prints no message, except that at SIGQUIT Stet's runtime may say what it was
  waiting for. What it has already sent to standard output, a pipe, a device or an open descriptor
  such as /dev/fd/3 stays sent, even if that leads to a file.
- A run that runs out of memory as it writes prints the report of Stet's runtime, in several lines.
- A signal that was ignored when the run started stays ignored, as SIGINT is after a script's `&`.
- `show` and `unpack --wif` refuse a packed file with a shaft or lift that's unused or just like
  another, even for a sample that would have none. `pack` never writes one, and any other `unpack`
  accepts it, so it can be packed again.
- Files don't come from hostile people, so a design's size has no limit, except that `unpack`
  refuses more than 2^56 crossings, as an output that can't be written. For a sample, only its own
  crossings count.
- A packed file needn't be the smallest possible. Its bytes may differ between versions, as where
  ties between patterns go by another fixed rule, so long as older files still open.
- A pattern that's too short to save space is listed thread by thread.
- The report only says how many times smaller the packed file is if that's at least 1.1.
