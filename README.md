# Threats and a Wet Dog

This is a terminal game for you and two computer neighbors, Bea and Cal. You all hang washing in one
yard, and a soaked dog shakes at the end of each round. Dry laundry scores. Once a round, each of you
may post a threat that fires by itself, even if it hurts its maker.

Build the game with `stet build`, and start it with `tmp/main`. Each game has a seed, which its first
line gives, and `tmp/main --seed 7` deals the same game every time.

## How to play

The yard has five lanes, from a to e, which lead away from the dog. Three washing lines cross them,
and line 1 is the nearest to him. So `b2` is the peg in lane b on line 2.

When the dog shakes, he sprays up his own lane and the one on each side. In each of those, the first
garment is soaked, and all behind it stay dry. A dry sheet scores 3, a shirt 2 and a sock 1, times the
sun on its line, which is 3 on line 1, 2 on line 2 and 1 on line 3. Washing in a basket scores nothing.

Each round gives everyone the same three or four garments and four turns, and starts the dog in a
random lane. Turns go from you to Bea to Cal. You start the first round, Bea the second and Cal the
third. After a shake, press Enter or type `next` to go on. The best total after three rounds wins, and
a tie is a shared win.

On your turn, you type one of these moves.

| Move | What it does |
|-|-|
| `hang sheet b2` | You hang a sheet, shirt or sock from your basket on a free peg. |
| `move b2 d1` | You move a garment of yours to a free peg. |
| `unpeg d1` | You put a garment of yours back in your basket. |
| `throw d` | You throw the ball, which sends the dog to that lane. |
| `pass` | You do nothing this turn. |

You can also type `hint` for advice, `yard` to see the yard again, `help` to read the rules, or `quit`
to leave. None of those costs a turn.

### Threats

Once a round, before your move, you may threaten a neighbor who has a turn to come. A threat names the
neighbor, a condition and a penalty. So `threat bea uncovers throw` tells Bea, "If you uncover my
washing, I throw the ball at your washing."

| Condition | When it's met |
|-|-|
| `uncovers` | They leave a sheltered garment of yours with nothing in front of it. |
| `splashes` | They put a dry garment of yours in the way of the spray. |
| `hides` | They peg a garment anywhere behind one of yours. |
| `throws` | They throw the ball at all. |

| Penalty | What you must then do |
|-|-|
| `throw` | You throw the ball at their best garment that has no shelter. |
| `unpeg` | You take down your garment that alone shelters one of theirs. |

Everyone sees a threat, and it can't be taken back. It fires the first time that its condition is met,
and otherwise lapses when the dog shakes. The move that it forces can set off other threats.

After you post a threat, you still make your move. You can type both on one line, as in
`threat bea uncovers throw, and then throw d`, where the comma and "and then" are optional. If either
half is refused, neither is done.

### An example

Start `tmp/main --seed 7`, and type `threat bea hides unpeg, and then hang sheet a1`. Bea hides behind
your sheet anyway, so your threat fires, and it hurts you more than her.

```
You threaten Bea:
  "If you hide behind my washing, I unpeg your shelter."
You hang a sheet on a1.
Bea hangs a sheet on a2.
!! Your threat fires! You unpeg a sheet from a1.
   Ouch: that costs you 9 dry points.
Cal hangs a sheet on a1.
```

The game then draws the yard and the scores, and asks for your next turn. Type `hang sock d1`, and it
prints this.

```
You hang a sock on d1.
Bea hangs a shirt on d2.
Cal hangs a shirt on b1.

            a             b             c             d             e
                                                                 U(o.o)U
                                                    .   .         .   .
1 x3  [Cal's sheet]-[Cal's shirt]-------+--------*Your sock*--------+-------
                                                                  .   .
2 x2  [Bea's sheet]-------+-------------+-------[Bea's shirt]-------+-------
                                                                  .   .
3 x1  ------+-------------+-------------+-------------+-------------+-------

      score  dry now  threat   basket
You       0        0  fired    sheet, shirt, sock
Bea       0       10  unused   sock, sock
Cal       0       15  unused   sock, sock
> Your turn 3 of 4: hang, move, unpeg, throw, pass, try, hint or help
```

The dog is in lane e, and the dots show where his spray would go if he shook now. Your sock would be
`*soaked*`, and Bea's shirt behind it would stay `[dry]`.

### Looking ahead

Three commands show what a turn would lead to, and change nothing.

| Command | What it shows |
|-|-|
| `try throw d` | It shows what a move, or a threat and a move, would set off. |
| `foresee throw d` | It shows all that such a turn would print, with Bea's and Cal's real replies. Each line is marked with a bar. |
| `weigh throw d` | It compares that move under each threat that you may post, and under none. |

At the start of the game with seed 7, `weigh hang sheet a1` would have warned you.

```
If you did that, with each threat:
threat              Bea would      Cal would      fires  You  Bea  Cal
none                hang sheet a2  hang sheet b1  no       9    6    9
bea hides throw     hang sheet a2  hang sheet b1  yes      9    6    9
bea hides unpeg     hang sheet a2  hang sheet a1  yes      0    6    9
Threats that would give the same row as none: 14.
```

Each row has the neighbors' moves (`-` for one with no turn left), whether your threat would have
fired by your next turn or the shake, and everyone's dry points then. The best row is first, going by
your lead over the average of the other two. On your last turn of the game, an outright win and then
a shared one come before that.

### Typing several turns at once

A list such as `hang sheet a1; hang shirt c1; pass` plays its turns in order. Each part is a move, or
a threat and a move, and a line can be of any length. Bea and Cal take their turns in between, and
there's one prompt, at the end. If any part is mistyped, empty or not a turn, nothing is played.

Otherwise the list goes on until a turn is refused or the dog shakes. It also stops before a move that
would set off a threat that Bea or Cal has posted since you typed it, so that you see the threat
first. It then says "Your next turn would set off a new threat. Type it again if you still want it."
The turns that were played stand, and the rest are dropped and counted, as in "Turns not played: 2."

A list is the safe way to type ahead. Lines that you paste are played one by one, as if you had typed
them, and don't stop for a new threat.

### How Bea and Cal play

Bea and Cal try each threat against everyone's next move before they post one, and tell you what they
reckon it will change. A hint is what they would do in your place.

They play for the lead in the round and ignore the totals, until the game's last three turns, which
are Cal's, yours and Bea's. There they play to win: an outright win is best, then a shared one, and
the lead in the round only decides between choices with the same result. Bea makes the best last move
that there is. Your last hint is the best choice against her real reply, and says just what she will
do. Cal never gambles away a result that he can make sure of, and beyond that he guesses what you'll do.

What a neighbor "reckons" you will do is a guess, and isn't advice. Even on his last turn Cal only
weighs your likelier moves, so he may name one that would lose you a game that you can win. For
advice, type `hint`.

## What's proved

These rules are proved for every yard, move and command. They start from the command that a line is
read as, except where they speak of the line itself, and they don't cover the wording of what's
printed. The proofs also don't rule out a crash. Sums, indexes and the program's own assumptions are
checked as it runs, and it stops if one is wrong.

### Moves and scores

- A move is accepted just when the table of moves allows it, and changes just the pegs that it names.
  No move loses or doubles a garment, or touches another neighbor's.
- The spray soaks the first garment in each lane that it covers, and nothing else.
- Each neighbor scores their own dry garments, by the amounts above. That's added to their total
  once, as the round ends, and nothing else changes a total.
- Unless you leave early, the game ends with the third shake, and those with the best total win.

### Threats and their firing

- A posted threat fires just when its target meets its condition, by a chosen move or a forced one.
  Passing sets off nothing.
- A threat that fires forces its penalty, which is always a legal move. It's aimed at the target's
  best garment that it can reach, and it only does nothing if there's none.
- A threat fires at most once, so a chain ends after three at the most. Threats fire in the order
  that they were set off, and in turn order from the offender if one move set off two.
- Only a threat that was posted before a move can fire from it. It can't be taken back, replaced or
  posted again in that round.
- Each threat is announced before anyone makes another move, and each reply is printed in full before
  your next line is read.

### Your turns and lists

- The move or threat that you choose is the one that's made. You're never asked to move for a
  neighbor, and the computer never moves or threatens for you.
- A command or a turn that's mistyped or refused changes nothing. Nor does a list with a part that's
  mistyped or isn't a turn.
- A threat and a move on one line are both done, unless either would be refused, and then neither is.
- A line is only taken as a threat with no move if no word follows the penalty, not even "then".
- A list's turns are played in order. Each that's played does and prints just what it would on a line
  of its own, apart from the prompt.
- No move in a list sets off a neighbor's threat that was posted after you typed it.
- A list only stops early before such a move, at a refused turn or at the shake, and it never goes
  past the shake.
- A list that stops early shows why: the shake, or else the next turn's refusal, or else the line
  about a new threat.

### What a look ahead shows

- `try`, `foresee`, `weigh`, `hint`, `yard` and `help` change nothing.
- `foresee` shows just the lines that playing that turn would print, before it marks them with a bar.
- Each row of `weigh` has the moves, the firing and the dry points that playing that turn would
  bring. There's a row for `none`, and for just those of your threats that would differ from it. The
  best is first, by the game's real result and then by your lead.

### The computer's choices

A "result" here is an outright win, a shared one or neither.

- Bea and Cal only plan legal moves and threats, and post and play just what they planned. Their
  turns are also checked as yours are.
- Bea's last move of the game has the best result for her of all her legal moves.
- On your last turn of the game, the computer's search finds the choice with the best result for you
  against Bea's real reply.
- If Cal can make sure of a win or a share on his last turn, whatever you and Bea then do, he does.

## What's only tested

Nothing in this section is proved.

- Tests check which command a typed line stands for, and which advice or refusal a bad line gets.
- They check the wording and layout of what's printed, and that every line fits 80 columns. They also
  check that the game's opening lines are printed, that a reply's lines come in the order of play, and
  that a threat and a move on one line print what the two commands would.
- They check that a list always stops at a refused turn and doesn't skip it, and that its count of
  turns not played is right.
- They check what `try` shows, the order of equal rows in `weigh`, and its count of threats left out.
- They check that your last `hint` runs the proved search on the real game, prints its choice and
  truly says what Bea will do.
- They check how well the computer chooses before the last three turns, how it chooses between equal
  results, and what Cal foresees beyond the result that he can make sure of.
- They check the deal, who starts each round (and so whose the last three turns are), the exit codes
  and the speed.

One test replays whole games from what they print, and checks the threats, moves, firings, pictures,
scores and prompts against its replay. The conditions, the penalties, the scores, the last three
turns, lists of turns and `weigh`'s table are also tested against separate models.

## Working on the code

`stet test --scripts` runs the tests, and `stet prove` proves the claims. NOTES.md has the rules that
must always hold, and the smaller ones that this page leaves out. The code is in src/, where each
module's tests are beside it.

- The rules are in `yard`, `moves`, `threats`, `round` and `game`.
- The computer plans in `computer`, with `forecasting` and `endgame`. `trials` tries a turn on a copy.
- `commands` reads a line. `spelling`, `narration`, `picture` and `weighing` make what's printed.
- `session` obeys each command, with its parts in src/session/. Only `main` reads and prints.
