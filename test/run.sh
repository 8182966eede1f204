#!/bin/sh
# Runs the built program, $PROGRAM, on real files and pipes.
set -eu

printf '##..##\n.##..#\n..##..\n#..##.\n' > twill.txt
"$PROGRAM" pack twill.txt -o twill.weave
"$PROGRAM" unpack twill.weave --text -o again.txt
cmp twill.txt again.txt

"$PROGRAM" unpack twill.weave -o - | "$PROGRAM" pack - -o - | cmp twill.weave -

# An output that can't be written is an error.
code=0
"$PROGRAM" unpack twill.weave -o - > /dev/full 2> err || code=$?
test "$code" = 3
grep -q "couldn't write the output" err
