# Reviews

## 2027-01-08, at 2742567
### Bug: a design that's overwritten while it's read packs as a third cloth, with no warning
`old` is all white and `new` all black, so each needs one shaft and one lift.

    python3 -c "for n, c in ('old', '0'), ('new', '1'):
      open(n, 'w').write('P1 8000 8000\n' + (c * 8000 + '\n') * 8000)"
    cp old d.pbm
    tmp/main pack d.pbm -o d.weave &
    sleep 0.05; dd if=new of=d.pbm bs=1M conv=notrunc; wait $!
    tmp/main show d.weave --draft

**Right:** the old design, the new one, or exit code 2 with nothing written. Rule 1 gives back every
crossing as it was, and nobody ever saved a design with both colors.

**Seen,** in 5 runs of 5: exit code 0, and a packed file with a good checksum, 2 shafts and 3 lifts,
as in `weft: (1)x1452 2 (3)x6547`. Its top is the old design, its bottom the new, and one pick is
part of each.

It also happens if the run is paused, as by Ctrl-Z, while the design is saved in the ordinary way. In
place of `dd`, run `kill -STOP $!; cp new d.pbm; kill -CONT $!`. There the file becomes shorter
during the read, which NOTES.md says is refused. That gave a mixture in 5 runs of 5, in 20 of 20 with
a text grid of 144 MB, and in 19 of 20 with a P4 picture of 150 MB. With no pause, `cp`, a rename or
a truncation always gave a refusal or one whole design.

### For the owner to decide
Each of these was tried, and is as the tickets, README.md or NOTES.md allow, but could hurt a user.
1. **A sample can replace its own design.** `unpack - --picks 1 --text -o d.weave < d.weave` leaves
   one pick, with exit code 0. Replacing standard input's file was settled before there were samples,
   when it lost no crossings. `unpack d.weave -o - >> d.weave` isn't refused either, and the file
   then counts as damaged.
2. **A loom file that loses its `Rising Shed=false` packs with every crossing reversed.** Another
   program's file may have that line last, and be cut just before it. A mistyped `RisingShed=false`
   is skipped too. Neither gets a warning.
3. **A range that's given twice is dropped unread.** `--ends 1-8 --ends 80-87`, meant as both
   borders, gives just the second. On 87 ends, `--ends 1-999 --ends 1-3` exits with 0 too.
4. **A mistyped heading can hide a disagreement.** After `[NOTES]`, `[LIFTPLAN` and its lines are
   skipped, and a treadling that differs from them is packed. With the `]`, the file is refused.
5. **A loom file with very many different lists takes minutes.** One had 100,000 ends, 200,000 picks
   and 24 shafts, and each list had shaft 1 and 11 others at random, so its cloth needs one shaft. It
   was stopped after 150 s. With one shaft for each end, 2,000,000 random picks take 3 s.

A text grid that's cut at a line's end packs as a smaller design, as the owner has already settled.

### Tried, with nothing wrong
- Some 9,100 generated designs against a model in Python, 650 of them large, with up to 900,000 picks
  or 300,000 ends. They had nested repeats, reversals and flaws, and came as pictures and as text
  with mixed line endings, from files and pipes. `show --draft` and all four outputs matched, for the
  whole design and two samples of each. A flipped bit or a cut in the packed file was always refused.
- 3,000 loom files with shuffled lines, comments, several shafts to an end and either shed packed to
  their grids' bytes. Twelve written ones were refused when cut at every byte.
- Malformed and huge ranges, odd picture headers, a bad line in a large grid, two files joined, and a
  packed file with a spare shaft.
- Outputs through links, named pipes and descriptors, with odd names, on a full device, and from three
  runs at once. `-o /dev/fd/3 3>>log` is refused with "access is denied" unless log is empty.
- 240 runs that were sent a signal at a random time. All ended within 0.21 s and left no other file.
- Eleven awkward wefts of 4,000,000 picks each packed in under 1.5 s. From 100,000 ends by 2,000,000
  picks, with 200 to 1,900,000 lifts, a picture of 2,000 by 3,000 took under 0.1 s.
