#!/bin/sh
# Plays the built program, $PROGRAM. It runs in an empty folder.
set -e

# Looks for a phrase in the file out, wherever its lines were wrapped.
expect_text() {
  tr -s '\n ' '  ' < out | grep -qF -- "$1" || { echo "expected '$1' in:"; cat out; exit 1; }
}

# The evening in README.md.
printf 'spill\nspill\nspill\nremember the cat?\n' | "$PROGRAM" --seed 12 > out
expect_text 'In round 2 she said: "Anything touching the cat counts double. He is staff."'
expect_text 'If she eats her words, round 2 must be rescored against her.'
expect_text 'Round 3 goes to you.'
expect_text 'Rounds as they really fell: you 1, Chef 2.'

# A whole night of the largest handfuls, with every report, fits an 80-column screen.
for round in 1 2 3 4 5 6 7 8 9 10 11 12 13 14 15 16 17 18 19 20; do
  printf 'spill 60\nhelp\nlook at mine\nlist mine\nstrands\nrecount\nI object\nhonor it\nrulings\n'
done > script
"$PROGRAM" < script > out
expect_text 'Round 9 of 9'
expect_text 'All night'
awk 'length > 80 { print "too wide: " $0; bad = 1 } END { exit bad }' out

# No input at all, bytes that aren't text, and a compliment of a megabyte that she quotes back.
"$PROGRAM" < /dev/null > out
expect_text 'no strands and no cracks'
{
  printf 'spill\n\377\376\000\n'
  awk 'BEGIN { for (i = 0; i < 150000; i++) printf "lovely "; print "" }'
  printf 'lovely'
} > script
"$PROGRAM" --seed 1 < script > out
expect_text 'In round 1 you said "lovely lovely'
expect_text 'Closing time'

# A demand of a megabyte, with a misquote in its last word.
{
  printf 'spill\nspill\nspill\n'
  awk 'BEGIN { for (i = 0; i < 32000; i++) printf "you said the cat counts double, " }'
  printf 'or triple\n'
} > script
"$PROGRAM" --seed 12 < script > out
expect_text 'In round 2 I said: "Anything touching the cat counts double. He is staff."'
expect_text 'Round 3 goes to Ottavia.'

# A megabyte of objections that ends in her own words.
{
  printf 'spill\nspill\nspill\n'
  awk 'BEGIN { for (i = 0; i < 50000; i++) printf "Objection! I object, " }'
  printf 'he is staff\n'
} > script
"$PROGRAM" --seed 12 < script > out
expect_text 'Round 3 goes to you.'

# A ruling of a megabyte, a megabyte that doesn't answer for it, and then the end of input.
{
  printf 'spill\nI rule\nI rule that '
  awk 'BEGIN { for (i = 0; i < 250000; i++) printf "the " }'
  printf 'cat does not count\nspill\n'
  awk 'BEGIN { for (i = 0; i < 90000; i++) printf "I honor it, "; print "" }'
} > script
"$PROGRAM" --seed 12 < script > out
expect_text "She's waiting. In round 1 you said: \"Anything touching the cat doesn't count.\""
expect_text '2 2.8906 3.7640 You Ottavia'
awk 'length > 80 { print "too wide: " $0; bad = 1 } END { exit bad }' out

# A reason of a megabyte, the longest one after a megabyte of ruling, and a megabyte that repeats it.
reason='he has been asleep since lunch and nobody is to wake him now'
{
  printf 'spill\nI rule that the cat does not count because '
  awk 'BEGIN { for (i = 0; i < 125000; i++) printf "because "; print "" }'
  printf 'I rule that '
  awk 'BEGIN { for (i = 0; i < 250000; i++) printf "the " }'
  printf 'cat does not count because %s\n' "$reason"
  awk 'BEGIN { for (i = 0; i < 500000; i++) printf "! " }'
  printf '%s\n' "$reason"
  awk 'BEGIN { for (i = 0; i < 500000; i++) printf "z "; print "" }'
} > script
"$PROGRAM" --seed 12 < script > out
expect_text 'To make a ruling'
expect_text "In round 1 you said: \"Anything touching the cat doesn't count. H${reason#h}.\""
awk 'length > 80 { print "too wide: " $0; bad = 1 } END { exit bad }' out

# A megabyte each of orders, farewells, self-praise and declined recounts, none of which does
# anything, and then of a demand for round 2's ruling.
{
  printf 'spill\nspill\nspill\n'
  awk 'BEGIN { for (i = 0; i < 110000; i++) printf "spill 30 "; print "" }'
  awk 'BEGIN { for (i = 0; i < 90000; i++) printf "good night "; print "" }'
  awk 'BEGIN { for (i = 0; i < 55000; i++) printf "I am so very good "; print "" }'
  awk 'BEGIN { for (i = 0; i < 110000; i++) printf "recount, "; print "no thanks" }'
  awk 'BEGIN { for (i = 0; i < 40000; i++) printf "remember round 2s ruling, "; print "" }'
} > script
"$PROGRAM" --seed 12 < script > out
expect_text 'No recount'
expect_text 'Round 3 goes to you.'
