#!/bin/sh
# Plays the built program, $PROGRAM, through a pipe.
set -eu

expect_text() {
  grep -qF -- "$1" out || { echo "expected '$1', but got: $(tail -n 40 out)"; exit 1; }
}

echo 'swatch R4 K7 Y / R2 K2 W8' | "$PROGRAM" > out
expect_text RRRRkkrrkkrrykrrkkrrRRRRRRRR

"$PROGRAM" --help > out
expect_text usage

# A first week by hand, and then the rest of the season with the looms idle.
{
  cat <<'MOVES'
share 1
dye R 250 K 100 G 250 W 50 Y 20
warp left 30 for 1
weave left for 1
weave left for 6
MOVES
  yes next | head -n 12
} | "$PROGRAM" --seed 7 > out
expect_text 'The laird takes 5 yards of A for order 1, scores it 100 and pays £525.'
expect_text 'The quilter takes 3 yards of B for order 6, scores it 95 and pays £125.'
expect_text 'You end with £830, a loss of £2,670.'

# The example in README.md, and what it shows of the answers.
"$PROGRAM" --seed 7 > out <<'MOVES'
share 1
dye R 250 K 100 G 250 W 50 Y 20
warp left 30 for 1
weave left for 1
weave left for 6
book right for 3 4 5 2
next
MOVES
expect_text 'A warp of RRRRRKGGGGKW would suit 14 yards of orders, worth £914:'
expect_text 'The laird will score it 100 and pay £525.'
expect_text 'Dye 142 black, 298 blue, 269 green, 73 yellow, 12 white for £1,044.'
expect_text 'The run pays £1,888, and leaves 0 yards of warp.'
expect_text 'Booked. You have £1,536.'
expect_text 'The laird takes 5 yards of A for order 1, scores it 100 and pays £525.'

# The longest warp, from full vats, woven as one piece.
{
  echo 'dye G 300 G 300 G 300 G 300 G 240'
  echo 'warp left 60 G12'
  echo 'weave left 60 G12'
  yes next | head -n 5
} | "$PROGRAM" > out
expect_text 'piece A, 60 yards, 4 changes of lot'

# Ten pieces are the most whose selections Friday compares, and thirty the most in a week.
heap() {
  echo 'dye R 300 R 300 K 200 G 300 W 100 B 12'
  echo 'warp left 15 for 1'
  echo 'warp right 15 for 1'
  echo 'next'
  echo 'weave left 1 B12 for 9'
  for side in left right; do yes "weave $side $1 for 9" | head -n "$2"; done
  echo "weave right $1 for 9"
  echo 'share 9'
  echo 'next'
  echo 'next'
}
heap 3 4 | "$PROGRAM" --seed 7 > out
expect_text 'The theater takes 3 yards of B, 3 yards of C, 3 yards of D, 1 yard of E for'
heap 1 14 | "$PROGRAM" --seed 7 > out
expect_text 'piece AD, 1 yard'
expect_text 'Piece A is refused for order 9. The theater scores it 44, and needs 74.'
expect_text 'The theater takes 1 yard of B, 1 yard of C, 1 yard of D, 1 yard of E,'

# A run on the longest warp, with every order named over and over, and then left alone.
{
  for verb in plan book; do
    printf '%s left 60 for' "$verb"; yes ' 3 4 5 2 6 1 7' | head -n 200000 | tr -d '\n'; echo
  done
  yes next | head -n 3
} | "$PROGRAM" --seed 7 > out
expect_text 'The run pays £1,888, and leaves 25 yards of warp.'
expect_text 'The innkeeper takes 9 yards of D for order 5, scores it 87 and pays £438.'
[ "$(grep -c 'is left out' out)" -eq 6 ]

# The longest piece, booked and canceled until its letters run to three, and then woven.
{
  echo 'dye G 300 G 300 G 300 G 300 G 240'
  echo 'warp left 60 G12'
  alphabet='a b c d e f g h i j k l m n o p q r s t u v w x y z'
  for first in '' $alphabet; do
    for second in $alphabet; do printf 'weave left 60 G12\ncancel %s\n' "$first$second"; done
  done
  echo 'weave left 60 G12'
  yes next | head -n 5
} | "$PROGRAM" > out
[ "$(grep -c 'is canceled. The left loom has 60 yards of warp to spare.' out)" -eq 702 ]
expect_text 'piece AAA, 60 yards, 4 changes of lot'

# Very long lines, and a great many short ones.
{
  printf 'dye'; yes ' R 300' | head -n 200000 | tr -d '\n'; echo
  printf 'swatch '; yes 'G12' | head -n 200000 | tr -d '\n'; echo
  printf 'rag'; yes ' A' | head -n 200000 | tr -d '\n'; echo
  printf 'cancel'; yes ' A' | head -n 200000 | tr -d '\n'; echo
  printf 'cancel '; yes 'A' | head -n 200000 | tr -d '\n'; echo
  yes 'dye R 1
undo' | head -n 100000
} | "$PROGRAM" > out
expect_text 'That would cost £70,000,000, and you have £3,500.'
expect_text 'that one has 2400000.'
expect_text "There's no piece A on the shelf."
expect_text 'Write it like this: cancel PIECE'
expect_text 'on a loom.'
