# Notes

## Rules that must always hold
1. What I sense is true, and an island between me and a swell blocks it. Given a square and a heading, I can work out every sign from the chart and the rules.
2. The review's possible positions always include the place where we really were, and only the clues that we shared narrow them.
3. If the mark that a plot starts from was right, or it starts from home, the canoe is on an `o`.
4. Nobody sees the canoe before the voyage ends. Nobody learns anything of my observations, past or present, unless I share them, even after I leave. That covers every plot, log and review, apart from what the true track shows after the voyage.
5. My "you alone" lines are exactly the unshared signs that I've been told on this voyage since I last boarded, whichever posts I had.
6. We never share more observations than the limit, and a refused share costs nothing.
7. No two players have the same post, and a refused `take` changes nothing.
8. Every voyage can be won, and a crewmate who leaves or falls silent can't strand the rest.
9. While I keep receiving, nothing that others send costs me my seat, or delays my vote by more than two seconds.
10. If my network dies, I leave within 80 seconds of the first line that I miss, and can then board again. While I'm still aboard, nobody gets my seat, my post or my "you alone" lines by typing my name.

## Other rules
SPEC.md, README.md and the game's `rules` and `help` pages (src/help.stet) give most of the rules. These are the rest.

### The voyage
- The first watch is sailed toward the goal with no vote, and counts as one of the twelve. Landfall in the twelfth counts, but passing the goal partway through a watch doesn't.
- A vote can be changed until the canoe sails, and a tie waits.
- A canoe and its voyage are forgotten when the last member leaves.

### Posts and trades
- Posts go in order of boarding: long swell, stars, birds, cross swell. They rotate among the players for each new voyage, which any member may begin, as if nobody had traded.
- When a player leaves at sea, their post is empty for the rest of the watch, even if they board again. So is one that they traded away in that watch, unless its sign was shared. `look` shows it as empty, `ask` and `take` are refused, and a clue that they'd shared stays. A player or a deckhand takes it in the next watch or voyage, which is at once if the leaving completes the vote.
- The crew is told of a trade, and the trader is given the new sign even if it's been shared. `share` and `look` go by the new post. The trader can still `ask` for the old sign, which shares it, and until then the others' `look` says that its deckhand will answer in the next watch. Someone who leaves and boards again may trade again.

### Marks, `match` and `plot`
- A mark is free, and goes by name, so it passes to whoever boards under a leaver's name. The whole crew sees marks, in `log` and `look`, in the order in which they were first made. A `point` by someone with no post is announced, but makes no mark and replaces none.
- `match` and `plot` use your own signs and the shared clues of this watch alone, and list each sign once.
- `plot` is free, and nobody else is told of it. The first current after its start may flow any way. With no signs, every square in reach fits, and if none fits, it says that the mark was wrong. It's refused ashore, or for a name that's neither aboard nor on a mark of this voyage.
- A plot shows the marks of earlier watches as their letters, unless an `o` or `x` hides them. There, and on the review's track, a square with two letters shows the later.

### The log and the review
- Under each watch, `log` has the shared clues, then your "you alone" lines with an old post's first, and then the marks. The watch that ends a voyage has no such line, since nobody is told a sign in it. Those lines stay yours after the voyage, until the next begins or you leave.
- The review doesn't use the fact that we haven't landed yet, or that the voyage could be won. So a square beside the goal can stay possible while the voyage goes on.
- After a watch's clues, the review says of each mark that it was exact, or how many squares off, with diagonal steps as 1. It adds "and ruled out" if the square wasn't possible after that watch's last clue. If there were marks, it counts each name's exact ones just before the ending, in the order of their first marks.

### Lines and connections
- Commands and names ignore case. A name has 1 to 20 ASCII letters or digits, and a line has at most 512 bytes, not counting its LF or CRLF. A refused line gets a reply that begins with `!`, and the connection stays open.
- A player who falls 64 KB behind skips the lines that were waiting. A crewmate's flood is sent at most 16 KB at a time, so a distant player falls behind in one sooner.
- `quit`, or the end of a player's input, frees their seat as quickly as any line is acted on, and they're still sent what was waiting.
- The minute after which a connection is lost runs however little is waiting. Further lines don't put it off, and nor do the player's own. They leave about 10 seconds after it ends, and a connection that receives something by then is kept.
