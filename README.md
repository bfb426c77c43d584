# Threats and a Wet Dog

A terminal game for you and two computer neighbors, Bea and Cal. You all hang washing in one yard,
and a soaked dog shakes at the end of each round. Dry laundry scores. Once a round, each of you may
post a threat that fires by itself, even if it hurts its maker.

    stet build
    tmp/main             # a new game
    tmp/main --seed 3    # the same deals every time

## How to play

                a             b             c             d             e
                           U(o.o)U
              .   .         .   .         .   .
    1 x3  -*Your sock*--------+-------------+-------------+--------[Your sheet]-
                            .   .         .   .
    2 x2  [Bea's sheet]-------+-------------+-------------+-------------+-------
                            .   .         .   .
    3 x1  ------+-------*Cal's shirt*-------+-------------+-------------+-------

The dog sprays up his own lane and the one on each side. In each, the first garment is `*soaked*`
and all behind it stay `[dry]`. A dry sheet scores 3, a shirt 2 and a sock 1, times the sun on its
line. Everyone has four turns a round, and the best total after three rounds wins.

| Type | To |
|-|-|
| `hang sheet b2` | hang a sheet, shirt or sock from your basket |
| `move b2 d1` | move a garment of yours to a free peg |
| `unpeg d1` | put one back in your basket |
| `throw d` | throw the ball, which sends the dog to that lane |
| `pass` | do nothing this turn |
| `threat bea uncovers throw` | post your threat, and then still make your move |
| `try throw d` | see what a move would set off, without making it |
| `hint`, `yard`, `help`, `quit` | get advice, see the yard again, read the rules, or leave |

A threat names a neighbor who has a turn to come, a condition and a penalty.

| If they | That is |
|-|-|
| `uncovers` | leave a sheltered garment of yours with nothing in front of it |
| `splashes` | put a dry garment of yours in the way of the spray |
| `hides` | peg a garment anywhere behind one of yours |
| `throws` | throw the ball at all |

| You must | That is |
|-|-|
| `throw` | throw the ball at their best garment that has no shelter |
| `unpeg` | take down your garment that alone shelters one of theirs |

In the picture, Bea might post "If you uncover my washing, I throw the ball at your washing". Rescue
your sock, and she has to send the dog to your sheet. A forced move can set off other threats, so
check with `try`. Bea and Cal try each threat against everyone's next move before they post one, and
tell you what they think it will change.

## What's proved, and what's tested

Proved, for every yard and move:

- An armed threat fires if and only if the move, or a forced move after it, meets its condition.
  It then forces its penalty, which is always a legal move. Just what meets each condition, and
  where each penalty is aimed, is tested against a separate model.
- A threat fires at most once, and a chain ends after three at the most.
- Only a threat that was posted before a move can fire from it. A neighbor's threat can't be
  replaced or posted again in that round. That it's also printed before the move is only tested.
- The spray soaks the first garment in each lane that it covers, and nothing else.
- A peg scores for a neighbor just when their own dry garment hangs on it. The amounts, and who
  wins, are only tested.
- No move loses or doubles a garment, or touches another neighbor's.
- A move or a threat that's refused leaves the round as it was.

Reading commands, the drawing, the sentences and the computer's choices are only tested. The
computer's moves and threats go through the same checks as yours, on every turn.
