#!/bin/sh
# Checks just what $PROGRAM prints for some requests of the usual size. Only a change to which
# grids are searched may move these.
set -eu

# This is README.md's first example.
"$PROGRAM" --words 72-78 --count 1 letterpress 'breaking news' 'front-page ads' 'copy editors' > printed
diff printed - <<'END'
Pattern 1: 74 words, 0 long entries, 0 narrow passages, 36 black squares

  . . . # . . . . . . . # . . .     1  2  3 ##  4  5  6  7  8  9 10 ## 11 12 13
  . . . # . . . . . . . # . . .    14  .  . ## 15  .  .  .  .  .  . ## 16  .  .
  L E T T E R P R E S S # . . .    17  .  . 18  .  .  .  .  .  .  . ## 19  .  .
  . . . . . . # # . . . . . . .    20  .  .  .  .  . ## ## 21  .  . 22  .  .  .
  # # # . . . . . # . . . . . .    ## ## ## 23  .  . 24 25 ## 26  .  .  .  .  .
  B R E A K I N G N E W S # # #    27 28 29  .  .  .  .  . 30  .  .  . ## ## ##
  . . . . . # . . . . . # . . .    31  .  .  .  . ## 32  .  .  .  . ## 33 34 35
  . . . . # # . . . # # . . . .    36  .  .  . ## ## 37  .  . ## ## 38  .  .  .
  . . . # . . . . . # . . . . .    39  .  . ## 40 41  .  .  . ## 42  .  .  .  .
  # # # F R O N T P A G E A D S    ## ## ## 43  .  .  .  .  . 44  .  .  .  .  .
  . . . . . . # . . . . . # # #    45 46 47  .  .  . ## 48  .  .  .  . ## ## ##
  . . . . . . . # # . . . . . .    49  .  .  .  .  . 50 ## ## 51  .  . 52 53 54
  . . . # C O P Y E D I T O R S    55  .  . ## 56  .  . 57 58  .  .  .  .  .  .
  . . . # . . . . . . . # . . .    59  .  . ## 60  .  .  .  .  .  . ## 61  .  .
  . . . # . . . . . . . # . . .    62  .  . ## 63  .  .  .  .  .  . ## 64  .  .

  17-Across: LETTERPRESS (11)
  27-Across: BREAKINGNEWS (12)
  43-Across: FRONTPAGEADS (12)
  56-Across: COPYEDITORS (11)

Tried 401,027,932 partial grids. A higher --effort may find better patterns.
END

# With both options, the tries are those of four searches.
"$PROGRAM" --words 72-78 --count 1 --lopsided --most-blacks 44 \
  'student papers' 'campus reports' 'front pages' 'city editor' 'letters to desk' > printed
diff printed - <<'END'
Pattern 1: 72 words, 2 long entries, 0 narrow passages, 44 black squares

  . . . . . # # . . . # . . . .     1  2  3  4  5 ## ##  6  7  8 ##  9 10 11 12
  . . . . . # # . . . # . . . .    13  .  .  .  . ## ## 14  .  . ## 15  .  .  .
  F R O N T P A G E S # . . . .    16  .  .  .  . 17 18  .  .  . ## 19  .  .  .
  # # # . . . . . . . # # . . .    ## ## ## 20  .  .  .  .  .  . ## ## 21  .  .
  . . . # # . . . . . # . . . .    22 23 24 ## ## 25  .  .  .  . ## 26  .  .  .
  . . . # . . . # # # . . . . .    27  .  . ## 28  .  . ## ## ## 29  .  .  .  .
  S T U D E N T P A P E R S # #    30  .  . 31  .  .  . 32 33 34  .  .  . ## ##
  # C A M P U S R E P O R T S #    ## 35  .  .  .  .  .  .  .  .  .  .  . 36 ##
  # # L E T T E R S T O D E S K    ## ## 37  .  .  .  .  .  .  .  .  .  .  . 38
  . . . . . # # # . . . # . . .    39 40  .  .  . ## ## ## 41  .  . ## 42  .  .
  . . . . # . . . . . # # . . .    43  .  .  . ## 44 45 46  .  . ## ## 47  .  .
  . . . # # . . . . . . . # # #    48  .  . ## ## 49  .  .  .  . 50 51 ## ## ##
  . . . . # C I T Y E D I T O R    52  .  . 53 ## 54  .  .  .  .  .  . 55 56 57
  . . . . # . . . # # . . . . .    58  .  .  . ## 59  .  . ## ## 60  .  .  .  .
  . . . . # . . . # # . . . . .    61  .  .  . ## 62  .  . ## ## 63  .  .  .  .

  16-Across: FRONTPAGES (10)
  30-Across: STUDENTPAPERS (13)
  35-Across: CAMPUSREPORTS (13)
  37-Across: LETTERSTODESK (13)
  54-Across: CITYEDITOR (10)

Tried 1,457,562,405 partial grids. A higher --effort may find better patterns.
END

# As README.md warns, exit code 3 doesn't mean that a limit is too low.
with_limit() {
  "$PROGRAM" --words 78 --most-blacks "$1" \
    'breaking news' 'front page' 'sports writer' headlines 'letters to press' > printed 2> err
}

code=0
with_limit 38 || code=$?
[ "$code" = 3 ]
[ ! -s printed ]
grep -qF 'a higher --effort may find one' err
for limit in 36 37 39; do with_limit "$limit"; done
