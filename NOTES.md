# Notes

## Open questions about the spec

None.

## Rules that must always hold

1. A threat fires exactly when its stated condition is met, even if that hurts its maker.
2. No threat fires twice, so every chain ends.
3. I see every threat before I make a move that could set it off. Nobody posts two in a round, or takes one back.
4. Spray stops at the first garment in its path, and whatever hangs behind that stays dry.
5. Only dry laundry on the line scores, and it scores for its owner.
6. Nobody else handles my washing, and none of it is lost or doubled.
7. A mistyped or illegal command costs me nothing, and the computer neighbors play by the same rules as I do.
8. Bea's last move never passes up a win, or a share of one.
9. My last hint never passes up a win, or a share of one, that I could have had against her reply.
10. Cal never ends with a worse result than he could have made sure of on his last turn.
11. What `foresee` or `weigh` shows is just what happens if I then play that turn.
12. Looking ahead changes nothing, however often I do it.
13. A turn on one line is done whole, or not at all.
14. A turn that's played from a list does just what it would on a line of its own.
15. A list with a mistyped part changes nothing.
16. A line that goes on past its threat never posts that threat without also making a move.
17. A list that stops early always shows why: a refusal, the shake or a new threat.
18. Every line that the program prints fits 80 columns, in the game or out of it.

## Other rules that a player would notice

- You start the first round, Bea the second and Cal the third. Turns go from you to Bea to Cal.
- Each round deals everyone the same three or four garments, and starts the dog in a random lane. Washing left in a basket scores nothing.
- The ball may be thrown to the lane that the dog is in. That still counts as a throw.
- Moving a garment from one peg to another that's also behind the maker's counts as hiding.
- Each neighbor has one threat a round. A threat that hasn't fired lapses when the dog shakes.
- A threat is posted on its maker's turn, before their move, and only against a neighbor who still has a turn to come.
- What a threat makes its maker do is judged like any move of theirs, so it can set off other threats.
- A threat with nothing to act on still fires, does nothing, and is spent.
- A penalty is aimed when it fires. The "best" garment is the one that would score most if dry, and the lane nearest to a wins a tie.
- Threats fire in the order that they were set off. If one move sets off two, they go in turn order from whoever made it. A threat that has been set off fires even if an earlier one undoes the offense.
- A forced move costs its maker no turn.
- A computer neighbor's lead in the round is over the average of the other two.
- A computer neighbor saves its threat for a choice that it expects to change. At its last chance, it posts any threat that it expects to gain by. What it reckons someone will do is a guess: it leaves out threats that haven't been posted, and looks less far ahead for the others than they do for themselves. My last hint of the game is the exception, and says just what Bea will do.
- On his last turn of the game, Cal picks among the choices that make sure of the most. Beyond that he goes by a guess, in which I post no new threat and make the best of my likelier moves, and Bea then makes her best. So he can miss my best move, and reckon that I'll make one that loses a game I could win.
- Of equally good choices, a neighbor or a hint takes one that posts no threat.
- A tie for the highest total is a shared win.
- After a shake, the game waits for an empty line or `next`.
- Commands ignore case, and the words at, if, on, then and to. A comma and the word "and" are only allowed between a threat and its move. A threat whose penalty is followed by anything, even an ignored word, but by no move is mistyped, and isn't posted.
- A line has no length limit.
- A mistyped line gets one line of advice, even between rounds or if its other half would be refused. So does a look ahead with no move, or `weigh` with a threat. If both halves of a turn would be refused, I'm told about the threat.
- In a list, a part that would get advice on a line of its own gets that advice, even a look ahead such as `try throw z`. Only a well-typed command that isn't a turn, or an empty part, gets the advice about semicolons.
- A list stops for an unseen threat even if my move would only set it off through a chain. That turn isn't played at all, so a threat of mine in it isn't posted. It's counted, and the line that says why comes just before the count. A turn that's refused gets only its refusal and the count, whatever it would have set off.
- `weigh` is refused if I've posted my threat, or else if nobody is left to threaten, or else if the move is illegal. `foresee` still works in the first two cases.
- Between rounds, a turn, a list of turns or a look ahead only says "This round is over." No look ahead goes past the shake.
- `weigh` ranks by my lead in dry points over the average of the other two. On my last turn of the game, an outright win and then a shared one come before that. Among equals, `none` is first, then Bea is before Cal, and then conditions and penalties go in the help's order.
- In `weigh`, a threat with nothing to act on counts as firing. A row doesn't show the neighbors' own threats, so a threat that only changes those is left out as the same as `none`.
- `weigh` answers within three seconds, and all else within one.
- Quitting, or the end of input, leaves the game unfinished and exits with 0. A bad option or unreadable input exits with 2.
- An error message that's too wide is wrapped at a space, or within a word that's wider than a line.
- If its output can't be written, the game stops at once and exits with 101, or quietly with 141 if the reader has closed the pipe.
