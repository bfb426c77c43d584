You, Bea and Cal each get 4 turns, and then the dog shakes. He sprays up his own
lane and the one on each side. In each, the first garment is *soaked*, and all
behind it stay [dry]. A dry sheet scores 3, a shirt 2 and a sock 1, times the
sun on its line (x3, x2 or x1). The best total after 3 rounds wins.

A turn is one of:
  hang sheet b2   hang a sheet, shirt or sock from your basket on a free peg
  move b2 d1      move a garment of yours to a free peg
  unpeg b2        put a garment of yours back in your basket
  throw d         throw the ball to a lane, and the dog goes there
  pass

Once a round, before your move, you may threaten someone who has a turn to come:
  threat bea uncovers throw
  If they...  uncovers  leave a sheltered garment of yours with nothing in front
              splashes  put a dry garment of yours in the way of the spray
              hides     peg a garment anywhere behind one of yours
              throws    throw the ball at all
  you must... throw     throw the ball at their best garment with no shelter
              unpeg     take down your garment that alone shelters one of theirs
It fires by itself, once, even if it hurts you, and can set off other threats.
A whole turn can go on one line: threat bea hides unpeg, and then hang sheet a1
So can a list of turns, with semicolons between them: hang sheet a1; throw d
It stops at the shake, at a refused turn, or before a move that would set off a
threat posted since you typed it. If any part is mistyped, nothing is played.

These cost no turn, and nor do hint, yard, help and quit:
  try TURN        see what a move, or a threat and a move, would set off
  foresee TURN    see all that would follow it, with Bea's and Cal's real turns
  weigh MOVE      compare that move under each threat you could post, best first
