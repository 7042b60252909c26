# Notes

## Rules that must always hold
1. What I sense is true: it follows from the canoe's place and heading, and an island between me and a swell blocks it.
2. The possible positions always include the place where we really were.
3. The review narrows our position only by the clues that we shared.
4. Nobody sees the canoe before the voyage ends, and nobody hears my observation unless I share it, even after I leave.
5. We never share more observations than the limit, and a refused share costs nothing.
6. Every voyage can be won, and a crewmate who leaves or falls silent can't strand the rest.
7. While I keep receiving, nothing that others send costs me my seat, or delays my vote by more than two seconds.
8. Given a square and a heading, I can work out every sign from the chart and the rules.
9. If the mark that a plot starts from was right, or it starts from home, the canoe is on an `o`.
10. No plot, log or review tells me anything of an observation, past or present, that was neither mine nor shared, beyond what the true track shows after the voyage.
11. No two players have the same post, and a refused `take` changes nothing.
12. My "you alone" lines are exactly the unshared signs that I've been told on this voyage since I last boarded, whichever posts I had.
13. A crewmate whose network dies leaves within 80 seconds of the first line that they miss, and can then board again.
14. Nobody gets my seat, my post or my "you alone" lines by typing my name while I'm still aboard.

## Other rules
The game's `rules` and `help` pages (src/help.stet) give the rules of play. These are the rest.
- Boarding stays open at sea, so that a late friend or a dropped player can get in. A canoe's name is its password, and the welcome says to choose one that strangers won't guess. Guessing isn't slowed, and no name is refused for being easy.
- There's no talk at sea. A crew that invents a code only spoils its own game.
- The possible positions, which weigh the clues of every watch, show only after the voyage. Marks never narrow them.
- "We haven't landed yet" isn't a clue, so a square beside the goal can stay possible while the voyage goes on.
- There's no limit on how fast a player sends.
- The first watch is sailed toward the goal with no vote, and counts as one of the twelve. Landfall in the twelfth counts, but passing the goal partway through a watch doesn't.
- A crew that knew the currents could always arrive within ten watches. The review doesn't use that fact.
- A lee outweighs a bend, and bends from both sides cancel.
- `match` uses your own observation and this watch's shared clues, and nothing from earlier watches. In the watch of your trade, it uses both of your observations. It lists each sign once.
- `point` is free, and makes your mark for this watch, in place of any that you'd made in it. Someone with no post is announced, but makes no mark and replaces none.
- Marks go by name, and stay when a player leaves. A new voyage starts with none. The whole crew sees them, in `log` and `look`, in the order in which they were first made.
- `plot` is free, and for you alone. It starts from your latest mark in an earlier watch, or else from home. A square is in reach if some run of currents, the first of which may flow any way, leads there on the headings sailed since.
- A square in reach is `o` if it fits the signs that `match` would use, and otherwise `x`. With no signs, all fit. If none fits, the plot says that the mark was wrong. Your marks of earlier watches show as their letters, unless an `o` or `x` hides them.
- `plot NAME` uses their marks and your signs, and they aren't told. It's refused if the name is neither aboard nor on a mark of this voyage. Any `plot` is refused ashore.
- Under each watch, `log` has the shared clues, then your own observation as "you alone" if it wasn't shared, and then the marks. The watch of your trade can have two, with the old post's first. The watch that ends a voyage has no such line, since nobody is told a sign in it.
- Your "you alone" lines stay yours after the voyage, until the next begins. They're gone once you leave, even if you board again, since anyone could take your name.
- After a watch's clues, the review says of each mark that it was exact, or how many squares off, with diagonal steps as 1. It adds "and ruled out" if the square wasn't possible after that watch's last clue. If there were marks, it counts each name's exact ones just before the ending, in the order of their first marks.
- A sign can be shared once in a watch.
- Posts go in order of boarding: long swell, stars, birds, cross swell. They rotate among the players for each new voyage, which any member may begin, as if nobody had traded.
- `take SIGN` trades your post for a deckhand's at once. The crew is told, and you're given the new post's sign, even if it's been shared. It costs no share, and leaves your vote and marks alone. `share` and `look` go by the new post, which is yours until you leave or the voyage ends.
- You may trade once in a voyage, and count as a new player if you leave and board again, since a second connection would show you as much. `take` is refused ashore, with no post, after your trade, or for a post that isn't a deckhand's, such as an empty one.
- A deckhand takes over the post that you traded away. In that watch, while its sign is unshared, only you can `ask` for it, which shares it, and nobody can `take` it. The others' `look` says so. If you leave then, it's empty, like your new post.
- When a player with a post leaves at sea, by `leave`, `quit` or a lost connection, that post is empty for the rest of the watch, even if they board again. `look` shows it as empty, and `ask` for it is refused. A clue that they'd shared stays. A player or a deckhand takes the post in the next watch or voyage, which is at once if the leaving completes the vote.
- Someone who boards at sea votes at once, and gets a post in the next watch.
- A vote can be changed until the canoe sails. A tie waits. From 90 seconds after a watch's first vote, any voter may `hurry`: the heading with the most votes is sailed, or theirs in a tie.
- On the review's track, a square that was visited twice shows the later watch. So does one that was marked twice, on a plot.
- A canoe and its voyage are forgotten when the last member leaves.
- Commands and names ignore case. A name has 1 to 20 ASCII letters or digits, and a line has at most 512 bytes. A refused line gets a reply that begins with `!`, and the connection stays open.
- A player who falls 64 KB behind keeps their seat. They skip the lines that were waiting, and are told so. A crewmate's flood is sent at most 16 KB at a time, so a distant player falls behind in one sooner.
- A player's lines are acted on in order and within two seconds, however far behind they are in reading. `quit`, or the end of their input, frees their seat as quickly, and they're still sent what was waiting.
- Someone who sends many lines at once gets every reply if they read at full speed, which is 256 KB a second or more. Their lines then run at the pace that they read.
- A connection is lost once something sent to it has waited a minute with none of it received, however little was sent. Further lines don't put that off, and nor do the player's own. They leave about 10 seconds later, and a connection that receives something by then is kept.
- With nothing waiting for it, a dead connection is noticed after about three minutes. A connected player is disconnected after an hour of silence.
