# Reading the Swells

A cooperative navigation game for one to four players, inspired by Pacific wayfinding and set on an invented ocean. You have a chart with no position marker, and twelve watches to reach an island through a current that nobody knows. Each player senses one thing: the long swell, the stars, the birds or the cross swell. The crew may share only ten observations. At the end, the server shows your true track, and how each shared clue narrowed where you could have been.

## Play

    stet build
    tmp/main --listen 127.0.0.1:4040

Each player connects with a line client, such as `nc 127.0.0.1 4040`, and joins the same canoe. A canoe's name is its password, and the server doesn't slow down guessing. One connection can try 20,000 names in a tenth of a second, so a single word is found at once, however rare it is. Use two unrelated words with digits between them, in at most 20 characters, and not the name in the example below.

Deckhands take the spare posts, so you can also try it alone:

    join tern58kelp ann
    rules
    sail
    chart swell
    share
    ask birds
    take stars
    match
    point K7
    steer NE
    plot

`point` makes your mark for the watch, and `plot` carries your latest mark of an earlier watch forward, or starts from home. It draws each square that the current could have taken you to, as `o` if it fits this watch's signs and as `x` if it doesn't. `plot bo` tests bo's marks against your signs. `log` keeps everyone's marks, and the signs that you alone have sensed.

Once in a voyage, `take stars` trades your post for that deckhand's, for free, and tells you its sign at once. For the rest of that watch, `match` and `plot` use both of your signs. The old one is still your secret: unless it's been shared, nobody else can `ask` for it or `take` that post until the next watch.

`help` lists every command. A review has lines like these, with a `#` for each square that's still possible and a dash for each that a clue ruled out. A watch that begins with more than 16 squares has its bars scaled down, so go by the numbers:

    ########                  8  Watch 1 (a): sailed E, drifted E, to G10
    #####---             8 -> 5    bo: the Turtle star rises dead ahead
    ###--                5 -> 3    cy: birds make for land dead astern (to W)
                                   ann pointed at G10: exact
                                   bo pointed at G9: 1 square off, and ruled out

Start the server with `--seed 7` to get the same voyage every time. There are no accounts, and nothing is saved. Anyone who knows a canoe's name can take a free seat in it, even at sea, and then vote and spend its shares.

### If you're cut off

Connect again, and `join` the same canoe. If your network died without closing the old connection, that still holds your seat and your name, and `join` may be refused until it's dropped. That takes up to 80 seconds from the first line that you miss, so a crewmate's vote or `point` starts the clock. If nothing is sent to you, it takes about three minutes. You come back as a new player: you can vote at once and get a post in the next watch, and your marks stay, but your "you alone" lines are gone.

Any player who receives nothing for a minute, while something is waiting for them, is dropped. A shorter break costs nothing, though if the server isn't on Linux, one of over half a minute may cost you your seat. While you're connected, you may be silent for an hour.

### If you read slowly

You count as receiving while your system acknowledges something each minute. If you send many lines at once, you get every reply as long as you read at full speed, which is 256 KB a second. Your vote may wait behind a huge burst of your own.

## What's proved

**The signs**
- Each observation, and each clue in the log, is worked out from the true place and heading of its watch.
- A swell is blocked exactly when an island lies within five squares straight up it. Otherwise it bends one point, in toward the lee, exactly when there's a lee on just one side. An open swell comes from its charted direction.
- Each band of three rows has its own star, which rises in the east.
- There are birds exactly when land is within three squares. They nest on an island, and elsewhere fly on the compass point that leads most directly to the nearest one. Among equally near islands, that's the northernmost, and among those the westernmost.
- A sign depends only on the square, the heading, where the islands are and where the swells come from.
- The symbol that a sign's chart picks for a square agrees with what's sensed there, on any heading.

**The voyage and its review**
- In a watch the canoe sails two squares and drifts one, as far as the reef allows. A voyage ends in landfall exactly when the canoe is on or beside the goal, and is otherwise lost after twelve watches.
- Every set of possible positions in the review includes the canoe's true place, before and after each clue.
- Each set has exactly the squares that some run of currents could lead to, given the headings and the shared clues in the log up to then. Nothing else narrows it, not even a mark.
- A review exists exactly when the voyage is over.

**Marks and the plot**
- A voyage starts with no marks. At sea, nothing changes them but a `point` by a player with a post, which sets just that name's mark for this watch. A mark that's moved keeps its place in the list.
- A plot of a player's marks starts from their latest one in an earlier watch, or else from home. It draws exactly the squares that some run of currents leads to from there: `o` if the square fits the signs used, and `x` if it doesn't.
- If that mark was right, or the plot starts from home, the canoe is on an `o`, whoever's signs are used. That `plot` follows the player that you named, and uses all of your signs, is only tested.

**Trading posts**
- No two players have the same post.
- `take` works exactly when a player at sea has a post, hasn't traded, and names a deckhand's post. The one exception is a post that someone else traded away in this watch, which is refused while its sign is unshared.
- A trade gives the player that post, costs no share, and leaves their vote and the marks alone. A refused `take` changes nothing.
- At sea, a player keeps their post until they trade or leave, and can't get a second trade without leaving. Nobody has traded when a voyage begins.

**Secrets** (src/privacy.stet)
- Until the voyage ends, what a player is told depends only on the signs that they've sensed since they last boarded, and on what the whole crew knows. The crew knows the chart, the shared clues, the marks, the posts, the votes, the commands given, and that they're still at sea. This covers boarding, leaving, and every command aboard from `sail` on, even one that's refused.
- Only the player who sensed a sign can give it away. Until they do, nobody else can share it, ask for it or take its post in that watch, even if that player trades or leaves.
- Within a watch, only a trade passes a post to a deckhand or to another player, whoever leaves or boards.

**Shares and votes** (mostly src/events.stet)
- A voyage has at most ten shares, counted by the clues in its log. That every `share` or `ask` that's answered goes in the log, and so costs a share and counts in the review, is only tested.
- At sea, a player with a post can `share` unless there are no shares left, or their sign has already been shared in this watch. Then it's refused.
- No refusal changes the crew or its voyage.
- The votes count as agreed exactly when all are in and one heading has the most. `hurry` picks a heading with the most votes, and the voter's own if it's one of those.
- A player at sea can always vote. Nobody else can undo that vote or restart the clock, except by sailing on, and 90 seconds after the watch's first vote that player's `hurry` sails the canoe. If someone leaves and the rest agree, they don't have to wait.

### Where the proofs stop

- They cover calls that return. That nothing panics is only tested.
- They end at observations, squares and symbols, and don't say that the printed text is right.
- The proof about secrets covers the messages meant for each player. It says nothing of delivering them or of timing, and a quick reply to `sail` is a weak hint of a following current.
- It also takes the currents to be unrelated to the chart, though one seed makes both, and anyone who knows the seed knows the voyage. A short `--seed`, such as a date, can be found from the chart in seconds. Without `--seed` there are 2^64 to try.
- The proofs about votes assume that the player is still aboard, and that the server has read their line. That their line is read within two seconds, and that nobody else can get them disconnected, are only tested. The server only sees what a player's system acknowledges, and that comes in steps. So in a crewmate's flood, someone whose client reads much less than 1 KB a second can seem to receive nothing for a minute, and be dropped.

## What's checked as it runs

Each voyage is checked as it's invented, and thrown away unless it can be won. It's proved that for a voyage that passes, some course makes landfall by the tenth watch. That one is always found is only tested.

## What's only tested

- **The printed text.** Tests on generated oceans and voyages read it back: every square of each sign's chart, with its legend, and which way the birds fly from it; what's noticed, shared, logged and matched in each watch; every square of a plot, with its letters and counts; and the review's track, bars, counts and ending, what it says of each mark, and every square of each watch's chart.
- **The "you alone" lines.** A log has just the unshared signs that its reader was told, in order, whoever comes, goes or trades. After the voyage, where the proof about secrets stops, they still go to nobody else.
- **Delivery.** Each connection gets just what its own crew addressed to it. A player who falls behind is told that lines were skipped, and plays on. Their own lines are still acted on in order, within two seconds. One who sends 2,000 lines at once and reads at full speed gets every reply.
- **Lost connections.** A player whose network dies leaves 60 to 80 seconds after the first line that they miss, and can board again. Until then, nobody can take their name. A break of 59 seconds costs nothing, and a player who reads 1 KB a second keeps their seat through a flood. slow/networks.py tries these on real sockets, over loopback. It takes five minutes, so run it by hand after a change to src/link.stet or src/talk.stet.
- **Variety.** Without `--seed`, voyages differ. The current may flow any way, whatever the swells, and usually holds.
- Reading commands, which plots are refused, the reason given for a refused trade, laying out islands, giving out seats and posts, that a deckhand answers, that a lost connection counts as leaving, and slow, silent or racing players.
