#!/bin/sh
# Runs the built program, $PROGRAM, in an empty folder.
set -eu

"$PROGRAM" --help | grep -q usage

# The help can be lost to a full disk, like any other output.
if [ -w /dev/full ]; then
  code=0
  "$PROGRAM" --help > /dev/full 2> err || code=$?
  [ "$code" = 4 ]
  grep -qF 'the output is incomplete' err
fi

# Each row and column needs a word, and that makes 27.
code=0
timeout 60 "$PROGRAM" --size 25x2 --shortest 2 --symmetry free --words 20-22 2> err || code=$?
[ "$code" = 1 ]
grep -qF 'no pattern fits' err

# Hardly any next row fits here, so the time goes into looking for one. That counts as effort too,
# and leaves less than a fifth of it for tries.
code=0
timeout 60 "$PROGRAM" --size 25x7 --shortest 6 --symmetry free --words 37-39 2> err || code=$?
[ "$code" = 3 ]
grep -qF 'a higher --effort may find one' err
"$PROGRAM" --size 25x7 --shortest 6 --symmetry free --words 32-35 --effort 100 > sparse
grep -qE '^Tried 1?[0-9],[0-9]{3},[0-9]{3} partial' sparse

# The patterns are the same on one core as on many.
"$PROGRAM" --words 72-78 --effort 50 'front page' 'masthead' 'deadline' 'headlines' > many
if command -v taskset > /dev/null && taskset -c 0 true; then
  taskset -c 0 "$PROGRAM" --words 72-78 --effort 50 'front page' 'masthead' 'deadline' 'headlines' > one
  cmp one many
fi

# Even the widest beam has no room for all of these, so the search mustn't pass for complete.
"$PROGRAM" --words 72-78 --effort 5000 letterpress 'breaking news' 'front-page ads' 'copy editors' > wide
grep -qF 'A higher --effort may find better patterns.' wide
