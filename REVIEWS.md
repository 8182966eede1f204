# Reviews
Since these were written, each bug has been fixed but the last, on a late figure's memory. Questions
1, 2, 6 and 7 led to the rules and limits that README.md now gives, and the others need no change.

## 2027-01-08, at 2742567
### Bug: a design that's overwritten while it's read packs as a third cloth, with no warning
`old` is all white and `new` all black, so each needs one shaft and one lift.

    python3 -c "for n, c in ('old', '0'), ('new', '1'):
      open(n, 'w').write('P1 8000 8000\n' + (c * 8000 + '\n') * 8000)"
    cp old d.pbm
    tmp/main pack d.pbm -o d.weave &
    sleep 0.05; dd if=new of=d.pbm bs=1M conv=notrunc; wait $!
    tmp/main show d.weave --draft

**Right:** the old design, the new one, or exit code 2 with nothing written. Rule 1 gives back every
crossing as it was, and nobody ever saved a design with both colors.

**Seen,** in 5 runs of 5: exit code 0, and a packed file with a good checksum, 2 shafts and 3 lifts,
as in `weft: (1)x1452 2 (3)x6547`. Its top is the old design, its bottom the new, and one pick is
part of each.

It also happens if the run is paused, as by Ctrl-Z, while the design is saved in the ordinary way. In
place of `dd`, run `kill -STOP $!; cp new d.pbm; kill -CONT $!`. There the file becomes shorter
during the read, which NOTES.md says is refused. That gave a mixture in 5 runs of 5, in 20 of 20 with
a text grid of 144 MB, and in 19 of 20 with a P4 picture of 150 MB. With no pause, `cp`, a rename or
a truncation always gave a refusal or one whole design.

### For the owner to decide
Each of these was tried, and is as the tickets, README.md or NOTES.md allow, but could hurt a user.
1. **A sample can replace its own design.** `unpack - --picks 1 --text -o d.weave < d.weave` leaves
   one pick, with exit code 0. Replacing standard input's file was settled before there were samples,
   when it lost no crossings. `unpack d.weave -o - >> d.weave` isn't refused either, and the file
   then counts as damaged.
2. **A loom file that loses its `Rising Shed=false` packs with every crossing reversed.** Another
   program's file may have that line last, and be cut just before it. A mistyped `RisingShed=false`
   is skipped too. Neither gets a warning.
3. **A range that's given twice is dropped unread.** `--ends 1-8 --ends 80-87`, meant as both
   borders, gives just the second. On 87 ends, `--ends 1-999 --ends 1-3` exits with 0 too.
4. **A mistyped heading can hide a disagreement.** After `[NOTES]`, `[LIFTPLAN` and its lines are
   skipped, and a treadling that differs from them is packed. With the `]`, the file is refused.
5. **A loom file with very many different lists takes minutes.** One had 100,000 ends, 200,000 picks
   and 24 shafts, and each list had shaft 1 and 11 others at random, so its cloth needs one shaft. It
   was stopped after 150 s. With one shaft for each end, 2,000,000 random picks take 3 s.

A text grid that's cut at a line's end packs as a smaller design, as the owner has already settled.

### Tried, with nothing wrong
- Some 9,100 generated designs against a model in Python, 650 of them large, with up to 900,000 picks
  or 300,000 ends. They had nested repeats, reversals and flaws, and came as pictures and as text
  with mixed line endings, from files and pipes. `show --draft` and all four outputs matched, for the
  whole design and two samples of each. A flipped bit or a cut in the packed file was always refused.
- 3,000 loom files with shuffled lines, comments, several shafts to an end and either shed packed to
  their grids' bytes. Twelve written ones were refused when cut at every byte.
- Malformed and huge ranges, odd picture headers, a bad line in a large grid, two files joined, and a
  packed file with a spare shaft.
- Outputs through links, named pipes and descriptors, with odd names, on a full device, and from three
  runs at once. `-o /dev/fd/3 3>>log` is refused with "access is denied" unless log is empty.
- 240 runs that were sent a signal at a random time. All ended within 0.21 s and left no other file.
- Eleven awkward wefts of 4,000,000 picks each packed in under 1.5 s. From 100,000 ends by 2,000,000
  picks, with 200 to 1,900,000 lifts, a picture of 2,000 by 3,000 took under 0.1 s.

## 2027-01-08, a second look, at 14988b3
The code hasn't changed, so the bug and the questions above still stand. These three bugs are
smaller, and none of them changes a crossing.

### Bug: running out of memory leaves a hidden file of the output's full size

    python3 -c "import sys; sys.stdout.buffer.write(b'P4 12000 400000\n' + b'U' * 1500 * 400000)" |
      tmp/main pack - -o c.weave
    (ulimit -v 80000; tmp/main unpack c.weave --text -o c.txt); ls -Ash

**Right:** exit code 102, and the folder as it was. README.md lists running out of memory with the
ordinary failures, and names only SIGKILL, a second Ctrl-C and a power cut as leaving the hidden
file. The owner called the same leftover a fault in "Leave nothing behind when a run is stopped".

**Seen,** in 5 runs of 5: exit code 102, and `.c.txt.045b179ae3dab8f4.saving~` takes 4.8 GB of the
disk. The message doesn't mention it. An old output is unharmed. It also happens with `pack`, a
picture or `--wif`, and under `ulimit -d`. The limit has to be within some 30 MB below what the run
needs, so on another machine try limits in steps of 4,000.

### Bug: a loom file is refused for a key that starts with an accented letter

    (cat samples/twill.wif; echo Étiquette=1) | tmp/main pack - -o t.weave

**Right:** it packs, as it does with `Etiquette=1`. NOTES.md skips a key that starts with a letter,
and the ticket for loom files skips other keys "whatever bytes they hold".

**Seen:** exit code 1, with `line 24: expected the pick's number`.

### Bug: a figure that starts after a long plain ground takes more memory than README.md allows

    python3 -c "import os; f = os.urandom(1500 * 700)
    open('d.pbm', 'wb').write(b'P4 12000 400000\n' + (b'U' * 1500 * 42000 + f * 572)[:1500 * 400000])"
    /usr/bin/time -f %MKB tmp/main pack d.pbm -o d.weave

**Right:** at most about 46 MB, by the sum under "Speed", with its "up to 30 MB for reading". The
distinct rows come to 1 MB.

**Seen,** in 5 runs of 5: about 74 MB. The same figure with no ground before it takes 15 MB.

### For the owner to decide
6. **Ctrl-\ (SIGQUIT) leaves the hidden file too,** as does SIGXCPU, which a limit on processor time
   sends. Each did in 10 runs of 10. The ticket names neither, but rule 7 says "when I stop a run",
   and README.md's list of what may leave the file doesn't have them.
7. **Two more slips reverse every crossing of a loom file,** with exit code 0, as in question 2. One
   is a doubled or no-break space within `Rising Shed=false`. The other is a line such as `[x]=[y]`
   just before it, which is taken for a heading.
8. **A note can get a loom file refused.** Under `[NOTES]`, the lines `[Warp]` and `cotton` give
   "[WARP] comes twice".
9. **Exit code 3 doesn't always mean that the old output is still there.** If the disk fails at the
   last step, the folder's sync, the run says "couldn't write the output", but the whole new file
   has replaced the old.

### Tried, with nothing wrong
- 100,000 wefts made to trouble the search for repeats: words like Fibonacci's, reversals within
  reversals, many ties, and lifts that share a lowest byte. None panicked or took 2 s, and all came
  back exactly. The 1,667 long ones packed to the same bytes on one core as on four.
- 30,000 loom files with one or two typing slips, against a separate reader in Python. The two
  refused the same 24,891, and the rest packed to their grids' bytes.
- 30,000 packed files with changed bits and a mended checksum. None panicked, and of those that
  unpack, `show` refused just the ones with shafts or lifts to spare.
- 1,000 designs packed by each of three older versions (474ff18, 1765234 and d367942) still open.
- 27 large designs of awkward shapes, such as 40,000,000 ends, 16,900,000 lifts, and rows meant to
  collide in the hash. All came back exactly, and the slowest packed in 9 s. Full-size loom files
  with a shaft for each end, or a treadle for each pick, took under 3 s.
- Reads, writes, syncs and renames that fail, syncs that stall first, and low limits on a file's size
  or on open files. Each left the old output or the whole new one, and nothing else.
- Stopping by `timeout`, by closing the terminal, by two signals at once, and while paused. Outputs
  named through `./`, `..` and linked folders. An output keeps its permissions.
- Input a byte at a time, and from a socket, a terminal or the middle of an open file. Standard
  streams that are closed or don't block. A file on standard input that's cut while it's read.
