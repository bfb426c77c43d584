# Notes

## Open questions about the spec

None.

## Rules that must always hold

"I" is the player.

1. A threat fires exactly when its stated condition is met, even if that hurts its maker. None fires twice, so every chain ends.
2. I see every threat before I make a move that could set it off. Nobody posts two in a round, or takes one back.
3. Spray stops at the first garment in its path, and whatever hangs behind that stays dry.
4. Only dry laundry on the line scores, and it scores for its owner.
5. Nobody else handles my washing, and none of it is lost or doubled.
6. The computer neighbors play by the same rules as I do.
7. A mistake costs me nothing. A mistyped line changes nothing, even if it's a list with just one bad part. A turn is done whole or not at all, so a refused one changes nothing, and a line that goes on past its threat never posts it without also making a move.
8. A turn that's played from a list does just what it would on a line of its own. A list that stops early always shows why: a refusal, the shake or a new threat.
9. Looking ahead changes nothing, however often I do it. What `foresee` or `weigh` shows is just what happens if I then play that turn.
10. The game's last three turns never pass up a win, or a share of one: for Cal, one that he could make sure of; for my hint, one that I could have against Bea's reply; and for Bea, one that any move would bring.
11. Every line that the program prints fits 80 columns, in the game or out of it.

## Other rules that a player would notice

These are the ones that neither SPEC.md nor README.md gives.

### Moves and threats

- The ball may be thrown to the lane that the dog is in. That still counts as a throw.
- Moving a garment from one peg to another that's also behind the maker's counts as hiding.
- A threat that has been set off fires even if an earlier one undoes the offense. One with nothing to act on still counts as firing, in `weigh` too, and is spent.
- A penalty is aimed when it fires, and costs its maker no turn. The "best" garment is the one that would score most if dry, and the lane nearest to a wins a tie.

### Typing

- Commands ignore case, and the words at, if, on, then and to. A comma and the word "and" are only allowed between a threat and its move.
- A mistyped line gets one line of advice, even between rounds or if its other half would be refused. A look ahead with no move is mistyped, and so is `weigh` with a threat, or a threat that's followed by an ignored word and no move.
- In a list, a part that would get advice on a line of its own gets that advice, even a look ahead such as `try throw z`. Only a well-typed command that isn't a turn, or an empty part, gets the advice about semicolons.
- If both halves of a turn would be refused, I'm told about the threat.
- Between rounds, a threat, a turn, a list, a look ahead or `hint` only says "This round is over."
- A list stops for a new threat even if my move would only set it off through a chain. A threat of mine in that turn isn't posted, the turn is counted as not played, and the reason comes just before the count. A refused turn gets only its refusal and the count, whatever it would have set off.

### Looking ahead

- No look ahead goes past the shake.
- `weigh` is refused if I've posted my threat, or else if nobody is left to threaten, or else if the move is illegal. Only the last of those stops `foresee` from showing a move.
- Among equal rows of `weigh`, `none` is first, then Bea is before Cal, and then conditions and penalties go in the help's order.
- A row doesn't show the neighbors' own threats, so a threat that only changes those is left out as the same as `none`.

### The computer

- A computer neighbor's lead in the round is over the average of the other two.
- It saves its threat for a choice that it expects to change. At its last chance, it posts any threat that it expects to gain by.
- Of equally good choices, a neighbor or a hint takes one that posts no threat.
- A guess at what someone will do leaves out threats that haven't been posted, and looks less far ahead for them than they do for themselves. Cal's last guess has Bea make her best reply to me.

### Speed, errors and exit codes

- `weigh` answers within three seconds, and all else within one.
- Quitting, or the end of input, leaves the game unfinished and exits with 0. A bad option or unreadable input exits with 2.
- If its output can't be written, the game stops at once and exits with 101, or quietly with 141 if the reader has closed the pipe.
- An error message that's too wide is wrapped at a space, or within a word that's wider than a line.
