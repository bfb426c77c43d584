# Threats and a Wet Dog

A terminal game for you and two computer neighbors, Bea and Cal. You all hang washing in one yard,
and a soaked dog shakes at the end of each round. Dry laundry scores. Once a round, each of you may
post a threat that fires by itself, even if it hurts its maker.

    stet build
    tmp/main             # a new game
    tmp/main --seed 3    # the same deals every time

## How to play

                a             b             c             d             e
                           U(o.o)U
              .   .         .   .         .   .
    1 x3  -*Your sock*--------+-------------+-------------+--------[Your sheet]-
                            .   .         .   .
    2 x2  [Bea's sheet]-------+-------------+-------------+-------------+-------
                            .   .         .   .
    3 x1  ------+-------*Cal's shirt*-------+-------------+-------------+-------

The dog sprays up his own lane and the one on each side. In each, the first garment is `*soaked*`
and all behind it stay `[dry]`. A dry sheet scores 3, a shirt 2 and a sock 1, times the sun on its
line. Everyone has four turns a round, and the best total after three rounds wins.

| Type | To |
|-|-|
| `hang sheet b2` | hang a sheet, shirt or sock from your basket |
| `move b2 d1` | move a garment of yours to a free peg |
| `unpeg d1` | put one back in your basket |
| `throw d` | throw the ball, which sends the dog to that lane |
| `pass` | do nothing this turn |
| `threat bea uncovers throw` | post your threat, and then still make your move |
| `threat bea uncovers throw, and then throw d` | do both, or neither if one is refused. The comma and "and then" are optional |
| `hang sheet a1; hang shirt c1; pass` | play a list of turns, in order |
| `try throw d` | see what a move, or a threat and a move, would set off |
| `foresee throw d` | see all that such a turn would print, with Bea's and Cal's real replies. Each line is marked with a bar |
| `weigh throw d` | compare that move under each threat that you may post, and under none |
| `hint`, `yard`, `help`, `quit` | get advice, see the yard again, read the rules, or leave |

Each part of a list is a move, or a threat and a move. Bea and Cal take their turns in between, and
there's one prompt, at the end. If any part is mistyped, empty or not a turn, nothing is played.
Otherwise the list goes on until a turn is refused or the dog shakes. It also stops before a move that
would set off a threat that Bea or Cal has posted since you typed it, so that you see the threat
first. It then says "Your next turn would set off a new threat. Type it again if you still want it."
The turns that were played stand, and the rest are dropped and counted, as in "Turns not played: 2."

A list is the safe way to type ahead. Lines that you paste are played one by one, as if you had typed
them, and don't stop for a new threat.

A threat names a neighbor who has a turn to come, a condition and a penalty.

| If they | That is |
|-|-|
| `uncovers` | leave a sheltered garment of yours with nothing in front of it |
| `splashes` | put a dry garment of yours in the way of the spray |
| `hides` | peg a garment anywhere behind one of yours |
| `throws` | throw the ball at all |

| You must | That is |
|-|-|
| `throw` | throw the ball at their best garment that has no shelter |
| `unpeg` | take down your garment that alone shelters one of theirs |

In the picture, Bea might post "If you uncover my washing, I throw the ball at your washing". Rescue
your sock, and she has to send the dog to your sheet. A forced move can set off other threats, so
check with `try`. Bea and Cal try each threat against everyone's next move before they post one, and
tell you what they think it will change. You can do better, since `foresee` and `weigh` show what
they would really do. With `--seed 7`, `weigh hang sheet a1` prints:

    If you did that, with each threat:
    threat              Bea would      Cal would      fires  You  Bea  Cal
    none                hang sheet a2  hang sheet b1  no       9    6    9
    bea hides throw     hang sheet a2  hang sheet b1  yes      9    6    9
    bea hides unpeg     hang sheet a2  hang sheet a1  yes      0    6    9
    Threats that would give the same row as none: 14.

Each row has the neighbors' moves (`-` for one with no turn left), whether your threat would have
fired by your next turn or the shake, and everyone's dry points then. The best row is first, going by
your lead over the average of the other two. On your last turn of the game, an outright win and then
a shared one come before that.

Bea, Cal and `hint` play for the lead in the round and ignore the totals, until the game's last three
turns, which are Cal's, yours and Bea's. There they play to win: an outright win is best, then a
shared one, and the lead in the round only decides between choices with the same result. Bea makes
the best last move that there is, and your last hint is the best choice against her real reply. Cal
never gambles away a result that he can make sure of, and beyond that he guesses what you'll do.

What a neighbor "reckons" you will do is a guess, and isn't advice. Even on his last turn Cal only
weighs your likelier moves, so he may name one that would lose you a game that you can win. For
advice, type `hint`.

## What's proved, and what's tested

The rules below are proved for every yard, move and command. Two things are only tested for all of
them: which command a typed line stands for, except where a rule says so, and the wording and layout
of what's printed, including that every line fits 80 columns. The proofs also don't rule out a crash.
Sums, indexes and the program's own assumptions are checked as it runs, and it stops if one is wrong.

Threats:

- An armed threat fires just when its target meets the condition in the table above, by a chosen move
  or a forced one. Passing sets off nothing.
- A threat that fires forces its penalty, which is always a legal move. It's aimed at the target's
  best garment that it can reach, and it only does nothing if there's none.
- A threat fires at most once, so a chain ends after three at the most. Threats fire in the order
  that they were set off, and in turn order from the offender if one move set off two.
- Only a threat that was posted before a move can fire from it. It can't be taken back, replaced or
  posted again in that round.
- Each threat is announced before anyone makes another move, and each reply is printed in full before
  your next line is read. That the game's opening lines are printed, and that a reply's lines come in
  the order of play, are only tested.

Moves and scores:

- A move is accepted just when the table above allows it, and changes just the pegs that it names.
  No move loses or doubles a garment, or touches another neighbor's.
- The spray soaks the first garment in each lane that it covers, and nothing else.
- Each neighbor scores their own dry garments, by the amounts above. That's added to their total
  once, as the round ends, and nothing else changes a total.
- Unless you leave early, the game ends with the third shake, and those with the best total win.

Your turns:

- The move or threat that you choose is the one that's made. You're never asked to move for a
  neighbor, and the computer never moves or threatens for you.
- A command or a turn that's mistyped or refused changes nothing. Nor does a list with a part that's
  mistyped or isn't a turn. Which advice or refusal you get is only tested.
- A threat and a move on one line are both done, unless either would be refused, and then neither is.
  That they print what the two commands would is only tested.
- A line is only taken as a threat with no move if no word follows the penalty, not even "then".
- A list's turns are played in order. Each that's played does and prints just what it would on a line
  of its own, apart from the prompt.
- No move in a list sets off a neighbor's threat that was posted after you typed it.
- A list only stops early before such a move, at a refused turn or at the shake, and it never goes
  past the shake. That it always stops at a refused turn, and doesn't skip it and go on, is only
  tested. So is the count of turns not played.
- A list that stops early shows why: the shake, or else the next turn's refusal, or else the line
  about a new threat.

Looking ahead:

- `try`, `foresee`, `weigh`, `hint`, `yard` and `help` change nothing. What `try` shows is only
  tested.
- `foresee` shows just the lines that playing that turn would print, before it marks them with a bar.
- Each row of `weigh` has the moves, the firing and the dry points that playing that turn would
  bring. There's a row for `none`, and for just those of your threats that would differ from it. The
  best is first, by the game's real result and then by your lead. The order of equal rows and the
  count of those left out are only tested.

The computer, where a "result" is an outright win, a shared one or neither:

- Bea and Cal only plan legal moves and threats, and post and play just what they planned. Their
  turns are also checked as yours are.
- Bea's last move of the game has the best result for her of all her legal moves.
- On your last turn of the game, the computer's search finds the choice with the best result for you
  against Bea's real reply. That `hint` runs this search on the real game, prints that choice and
  truly says what she will do is only tested.
- If Cal can make sure of a win or a share on his last turn, whatever you and Bea then do, he does.
  What he foresees beyond that is only tested.

Also only tested are the deal, who starts each round (and so whose the last three turns are), the exit
codes, the speed, how well the computer chooses before the last three turns, and how it chooses
between equal results.

One test replays whole games from what they print, and checks the threats, moves, firings, pictures,
scores and prompts against its replay. The conditions, the penalties, the scores, the last three
turns, lists of turns and `weigh`'s table are also tested against separate models.
