# Reviews

## 2027-01-09, at 97fd0c2

No bug was found.

### What was tried

- 1,500 games (seeds 0 to 1499) of random and hinted turns, with the built program checked against a
  separate model of the rules. It checked each move, firing, peg in the picture, score, winner, line
  width and `try`, and that Bea's last move was her best. 195 turns set off two or three threats.
- Each game was played both by lists and a turn at a time, with the same output. Lists stopped at the
  shake, at refusals and before unseen threats. Each was first sent with a bad last part, which
  changed nothing.
- Each turn played matched its `foresee`, and 941 tables from `weigh` matched `foresee` under every
  threat. The slowest `weigh` took 1.1 s, and the slowest other reply 0.12 s.
- Odd input: capitals, tabs, CR LF, a byte order mark, NUL, bad UTF-8, stray commas and filler words,
  a last line cut short, the game's own output, closed input, a full disk, and seeds out of range.
- Lines of about 20 MB, as lists, semicolons or words. Each was answered in about half a second or less.

### For the owner to decide

1. **A list stops before an unseen threat, and doesn't say why.** With `--seed 7`,
   `hang sheet c3; hang shirt d1; throw b` plays two turns, and ends with Cal's new threat and "Turns
   not played: 1." The ticket only stops a list at a refusal or the shake, so this is the open
   question in NOTES.md. Stopping does keep rule 3. But `throw b` is legal and no refusal is shown, so
   a player who hasn't read the help has to guess. Should it stop, and should a line give the reason?
2. **A turn that's left unfinished after "then" posts its threat.** `threat bea hides throw then`
   posts it for good, since "then" is ignored. `threat bea hides throw, and then` gets advice and
   posts nothing. Both follow NOTES.md.
3. **A line has no length limit.** A 20 MB line took up to 405 MB of memory. Nobody would type one,
   but the wrong file could be piped in.

### What README.md called proved

Each slip below was made in a scratch copy, and every claim was still proved. The committed program
has none of them, and README.md now says that these parts are only tested.

- A list silently skips a refused turn and plays the later ones. With `--seed 7`,
  `hang sheet a1; hang shirt a2; pass` then plays the first turn and the third. The tests catch it.
- `hint` goes by a new game's totals, and so doesn't play to win on the last turn.
- Bea starts the first round, so that the game's last three turns aren't Cal's, yours and Bea's.
- `try` gives the dry points from before the move. README.md didn't say whether that was proved.

## 2027-01-09, second review, at db04353

One cosmetic bug was found, and none in play. README.md's list of what's proved wasn't checked again.

### Bug

1. **A line of `--help` is wider than 80 columns.**
   - Input: `tmp/main --help`, or `-h`.
   - Right answer: no line is over 80 columns, since NOTES.md says "Every line fits 80 columns."
   - What it did: the second line, "A game of binding threats among neighbors hanging laundry. Type
     help in the game for the rules.", has 95. Every line printed during play did fit.

### What was tried

- The endgame, in 3,000 games of mostly hinted turns, half with 64-bit seeds, against a separate
  search of every threat and move. Cal could make sure of a win or a share in 513, and always kept it.
  My last hint was always the best against Bea's real reply, posted no needless threat, and said truly
  what she would do with the threat and without it.
- In those games, the last move and last hint of rounds 1 and 2 had the best lead. The winners were
  named rightly, with 296 ties of two and 34 of three. `yard` between rounds matched the shake.
- 3,853 tables from `weigh` had the right rows, order among equals and count of those left out.
- 2,868 threats were posted on a line of their own, and then a second time. The second was refused, a
  hinted move stayed the same, and the two halves printed what `foresee` showed for the whole turn.
- A search for slow positions, over 6,000 more seeds and then by varying the moves in the slowest.
  The slowest `weigh` took 1.4 s of its 3, and the slowest turn that reached Cal's last took 0.08 s.
- The deal, over those seeds: the washes came up about evenly, and none twice in a game. So did the
  dog's first lane, over 1,000. 200 unseeded openings had different seeds, and each replayed from its own.
- A real terminal: erasing, an arrow key, Ctrl-D in and after a line, Ctrl-C, stopping and resuming,
  resizing, hanging up, non-blocking input and pasted lines. Also closed output, and odd forms of `--seed`.

### For the owner to decide

1. **Cal's last guess can have me miss my own win.** With `--seed 244`, following every hint, his last
   turn says that I "would move d3 to b2, but will now hang a sock on c1". Hanging the sock loses to
   him, 35 to 38, while `move d3 b2` still wins, 38 to 35. In 1,000 hinted games he said what I "will
   now" do on that turn 281 times, and in 17 another move, with no threat, had a better result for me.
   NOTES.md calls this a guess, but also says that he foresees me moving to win. A player who takes
   his words as advice loses a won game. Is that close enough?
2. **Pasted lines play on into an unseen threat, though a list stops.** With `--seed 7`, paste
   `hang sheet c3`, `hang shirt d1` and `throw b` as three lines. Cal's new threat is printed, and the
   throw at once sets it off. The same turns with semicolons stop before the throw. Each line is read
   after its prompt, so this seems fair, but it bears on rule 3 and the open question in NOTES.md.
