#!/bin/sh
# Runs the built program, $PROGRAM, on real files and pipes.
set -eu

printf '##..##\n.##..#\n..##..\n#..##.\n' > twill.txt
"$PROGRAM" pack twill.txt -o twill.weave
"$PROGRAM" unpack twill.weave --text -o again.txt
cmp twill.txt again.txt

"$PROGRAM" unpack twill.weave -o - | "$PROGRAM" pack - -o - | cmp twill.weave -

# An output that can't be written is an error.
for command in "pack twill.txt -o -" "unpack twill.weave -o -" "unpack twill.weave --wif -o -" \
  "show twill.weave"; do
  code=0
  "$PROGRAM" $command > /dev/full 2> err || code=$?
  test "$code" = 3
  grep -q "couldn't write the output" err
done

# A pipe that's named like a file is read in order.
cat twill.txt | "$PROGRAM" pack /dev/stdin -o - | "$PROGRAM" unpack /dev/stdin --text -o - |
  cmp twill.txt -

# The output may replace a file that's given as standard input.
cp twill.txt both
"$PROGRAM" pack - -o both < both
cmp twill.weave both

# A large output goes through a link, keeps a file's mode, and leaves nothing behind if it fails.
yes '##..##..##.' | head -n 400000 > long.txt
"$PROGRAM" pack long.txt -o long.weave
chmod 600 again.txt
ln -s again.txt link.txt
for name in again.txt link.txt; do
  echo old > again.txt
  code=0
  (ulimit -f 100 && "$PROGRAM" unpack long.weave --text -o $name) || code=$?
  test "$code" = 3
  test "$(cat again.txt)" = old
  test -z "$(find . -name '.again*')"

  "$PROGRAM" unpack long.weave --text -o $name
  cmp long.txt again.txt
  test -L link.txt
  test -n "$(find again.txt -perm 600)"
done
