#!/bin/sh
# Plays the built program, $PROGRAM. It runs in an empty folder.
set -eu

for round in 1 2 3; do
  printf 'hang sheet e3\nthreat bea throws throw\npass\npass\npass\npass\nnext\n'
done > moves

# A whole game ends with a result, and its seed repeats it.
"$PROGRAM" --seed 7 < moves > first
"$PROGRAM" --seed 7 < moves > second
cmp first second
test "$(grep -c 'SHAKES' first)" = 3
tail -n 1 first | grep -q 'win'

# Every reply comes within a second, even Cal's last, which searches to the end of the game. A full
# basket gives the player the most moves. The limit is on processor time, for the whole game.
for seed in 101 225 401; do
  for round in 1 2 3; do printf 'pass\npass\npass\nhint\npass\nnext\n'; done |
    (ulimit -t 1 && "$PROGRAM" --seed "$seed") > timed
  tail -n 1 timed | grep -q 'win'
done

# Weighing a move answers within three seconds. It's slowest just before Cal's last turn, which it
# plays 17 times. This is the slowest position that was found in 3,000 games. Scripts get a
# development build, which is over twice as slow here as the real one, so the limit is doubled.
printf '%s\n' pass pass pass pass next pass 'throw c' pass pass next 'throw d' 'throw e' \
  'weigh throw a' | (ulimit -t 6 && "$PROGRAM" --seed 1677) > weighed
grep -q '^none ' weighed

# A list is answered within a second, even one of 200,000 turns that reaches Cal's last.
for round in 1 2 3; do
  if [ "$round" = 3 ]; then yes 'pass;' | head -n 199996 | tr -d '\n'; fi
  printf 'pass; pass; pass; pass\nnext\n'
done > lists
(ulimit -t 1 && "$PROGRAM" --seed 101 < lists) > listed
test "$(tail -n 1 listed)" = 'Turns not played: 199996.'

# A very long line is just a mistake.
{ head -c 20000000 /dev/zero | tr '\0' 'x'; printf '\nquit\n'; } | "$PROGRAM" > long
grep -q "That isn't a command" long
grep -q 'You go indoors' long

# Input that can't be read is reported, and exits with 2.
status=0
"$PROGRAM" < . > /dev/null 2> complaint || status=$?
test "$status" = 2
grep -q '^wetdog: ' complaint

# Once output is lost the game stops, and doesn't wait for a move from a player who can't see it.
mkfifo keyboard
status=0
timeout 20 "$PROGRAM" <> keyboard > /dev/full 2> complaint || status=$?
test "$status" = 101
test -s complaint

# If the reader has just left, it stops without a word.
{ yes help | timeout 20 "$PROGRAM" 2> complaint || echo $? > status; } | head -n 1 > /dev/null
test "$(cat status)" = 141
test ! -s complaint

"$PROGRAM" --help | grep -q usage
