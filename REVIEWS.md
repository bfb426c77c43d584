# Reviews

## 2027-01-09, at 97fd0c2

No bug was found.

### What was tried

- 1,500 games (seeds 0 to 1499) of random and hinted turns, with the built program checked against a
  separate model of the rules. It checked each move, firing, peg in the picture, score, winner, line
  width and `try`, and that Bea's last move was her best. 195 turns set off two or three threats.
- Each game was played both by lists and a turn at a time, with the same output. Lists stopped at the
  shake, at refusals and before unseen threats. Each was first sent with a bad last part, which
  changed nothing.
- Each turn played matched its `foresee`, and 941 tables from `weigh` matched `foresee` under every
  threat. The slowest `weigh` took 1.1 s, and the slowest other reply 0.12 s.
- Odd input: capitals, tabs, CR LF, a byte order mark, NUL, bad UTF-8, stray commas and filler words,
  a last line cut short, the game's own output, closed input, a full disk, and seeds out of range.
- Lines of about 20 MB, as lists, semicolons or words. Each was answered in about half a second or less.

### For the owner to decide

1. **A list stops before an unseen threat, and doesn't say why.** With `--seed 7`,
   `hang sheet c3; hang shirt d1; throw b` plays two turns, and ends with Cal's new threat and "Turns
   not played: 1." The ticket only stops a list at a refusal or the shake, so this is the open
   question in NOTES.md. Stopping does keep rule 3. But `throw b` is legal and no refusal is shown, so
   a player who hasn't read the help has to guess. Should it stop, and should a line give the reason?
2. **A turn that's left unfinished after "then" posts its threat.** `threat bea hides throw then`
   posts it for good, since "then" is ignored. `threat bea hides throw, and then` gets advice and
   posts nothing. Both follow NOTES.md.
3. **A line has no length limit.** A 20 MB line took up to 405 MB of memory. Nobody would type one,
   but the wrong file could be piped in.

### What README.md called proved

Each slip below was made in a scratch copy, and every claim was still proved. The committed program
has none of them, and README.md now says that these parts are only tested.

- A list silently skips a refused turn and plays the later ones. With `--seed 7`,
  `hang sheet a1; hang shirt a2; pass` then plays the first turn and the third. The tests catch it.
- `hint` goes by a new game's totals, and so doesn't play to win on the last turn.
- Bea starts the first round, so that the game's last three turns aren't Cal's, yours and Bea's.
- `try` gives the dry points from before the move. README.md didn't say whether that was proved.
