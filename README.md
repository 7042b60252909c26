# Reading the Swells

Reading the Swells is a cooperative navigation game for one to four players. It's inspired by Pacific wayfinding, and set on an invented ocean. Your crew has a chart with no position marker, and twelve turns, called watches, to reach an island through a current that nobody knows.

Each player has a post, where they sense one sign: the long swell, the stars, the birds or the cross swell. The crew may share only ten observations in a voyage, so the game is in choosing which to tell. At the end, the server shows your true track, and how each shared clue narrowed where you could have been.

## Run it

Build the server and start it:

    stet build
    tmp/main --listen 127.0.0.1:4040

Each player connects with a line client, such as `nc 127.0.0.1 4040`, and joins the same canoe. There are no accounts, and nothing is saved. Add `--seed 7` to get the same voyage every time.

### Choose a canoe's name with care

A canoe's name is its password. Anyone who knows it can take a free seat, even at sea, and then vote and spend the crew's shares. The server doesn't slow down guessing. One connection can try 20,000 names in a tenth of a second, so a single word is found at once, however rare it is. Use two unrelated words with digits between them, in at most 20 characters, and not the name in the example below.

## Play

Deckhands take the spare posts, so you can try the game alone. To follow this example, start the server with `--seed 7`, and type what comes after each `>`. Three dots stand for lines that are left out here.

    > join tern58kelp ann
    ann comes aboard. Crew: ann.
    When everyone is here, type: sail
    > sail
    ...
    H home (V15)   G Ulori (F7)   # other islands   North is up.
    ...
    --- Watch 1: we sailed NW. Water for 11 more watches, 10 shares left. ---
    You alone notice: the long swell runs true, on the port beam (from SW).
    > plot
    ...
    From home: 8 squares in reach, and the signs fit 8.
    ...

The current could have carried the canoe to any of eight squares, and the swell feels the same in all of them. So Ann spends a share on the birds:

    > ask birds
    Shared by a deckhand: birds make for land on the starboard quarter (to E). 9 shares left.
    > plot
        A B C D E F G H I J K L M N O P Q R S T U V W X Y Z  rising star
    ...
    12  . . . . . . . . . . . . . . . . . . x x x . . . . .  Turtle
    13  . . . . . . . . . . . . . . . . . . x . x . . . . .  Paddle
    14  . . . . . . . . . . . . . . . . . . o x x . . . . .  Paddle
    15  . . . . # . . . . . . . . . . . . . . . . H . . . .  Paddle
    ...
    From home: 8 squares in reach, and the signs fit 1.
    ...

Only the `o` at S14 fits, so she has found the canoe. She marks it, and steers for the goal:

    > point S14
    ann thinks we're near S14.
    > steer NW
    ann would steer NW.
    ...
    --- Watch 2: we sailed NW. Water for 10 more watches, 9 shares left. ---
    ...

Type `rules` to learn how the ocean works, and `help` to list every command.

### Keeping track

`point` makes your mark for the watch, and `plot` carries your latest mark of an earlier watch forward, or starts from home. It draws each square that the current could have taken you to, as `o` if it fits this watch's signs and as `x` if it doesn't. `plot bo` tests bo's marks against your signs. `log` keeps everyone's marks, and the signs that you alone have sensed.

Once in a voyage, `take stars` trades your post for that deckhand's, for free, and tells you its sign at once. For the rest of that watch, `match` and `plot` use both of your signs. The old one is still your secret: unless it's been shared, nobody else can `ask` for it or `take` that post until the next watch.

### The review

A voyage ends with a review, which has lines like these. There's a `#` for each square that's still possible, and a dash for each that a clue ruled out. A watch that begins with more than 16 squares has its bars scaled down, so go by the numbers:

    ########                  8  Watch 1 (a): sailed E, drifted E, to G10
    #####---             8 -> 5    bo: the Turtle star rises dead ahead
    ###--                5 -> 3    cy: birds make for land dead astern (to W)
                                   ann pointed at G10: exact
                                   bo pointed at G9: 1 square off, and ruled out

### If you're cut off

Connect again, and `join` the same canoe. If your network died without closing the old connection, that still holds your seat and your name, and `join` may be refused until it's dropped. That takes up to 80 seconds from the first line that you miss, so a crewmate's vote or `point` starts the clock. If nothing is sent to you, it takes about three minutes. You come back as a new player: you can vote at once and get a post in the next watch, and your marks stay, but your "you alone" lines are gone.

Any player who receives nothing for a minute, while something is waiting for them, is dropped. A shorter break costs nothing, though if the server isn't on Linux, one of over half a minute may cost you your seat. While you're connected, you may be silent for an hour.

### If you read slowly

You count as receiving while your system acknowledges something each minute. If you send many lines at once, you get every reply as long as you read at full speed, which is 256 KB a second. Your lines then run at the pace that you read, so your vote may wait behind a huge burst of your own.

## What you can rely on

It's proved that every sign follows from the canoe's true place and heading, that the review always includes the true place, and that only shared clues narrow it. It's also proved that nothing you're told at sea depends on another player's unshared sign, that a crew can't go over ten shares, and that a crewmate who leaves or falls silent can't block the vote for good.

Each voyage is checked as it's invented, to be sure that it can be won.

The printed text, the reading of commands and everything about the network are only tested, and so is that the server never panics. The rest of this page gives the details and the limits.

## What's proved

### The signs

- Each observation, and each clue in the log, is worked out from the true place and heading of its watch.
- A swell is blocked exactly when an island lies within five squares straight up it. Otherwise it bends one point, in toward the lee, exactly when there's a lee on just one side. An open swell comes from its charted direction.
- Each band of three rows has its own star, which rises in the east.
- There are birds exactly when land is within three squares. They nest on an island, and elsewhere fly on the compass point that leads most directly to the nearest one. Among equally near islands, that's the northernmost, and among those the westernmost.
- A sign depends only on the square, the heading, where the islands are and where the swells come from.
- The symbol that a sign's chart picks for a square agrees with what's sensed there, on any heading.

### The voyage and its review

- In a watch the canoe sails two squares and drifts one, as far as the reef allows. A voyage ends in landfall exactly when the canoe is on or beside the goal, and is otherwise lost after twelve watches.
- Every set of possible positions in the review includes the canoe's true place, before and after each clue.
- Each set has exactly the squares that some run of currents could lead to, given the headings and the shared clues in the log up to then. Nothing else narrows it, not even a mark.
- A review exists exactly when the voyage is over.

### Marks and the plot

- A voyage starts with no marks. At sea, nothing changes them but a `point` by a player with a post, which sets just that name's mark for this watch. A mark that's moved keeps its place in the list.
- A plot of a player's marks starts from their latest one in an earlier watch, or else from home. It draws exactly the squares that some run of currents leads to from there: `o` if the square fits the signs used, and `x` if it doesn't.
- If that mark was right, or the plot starts from home, the canoe is on an `o`, whoever's signs are used. That `plot` follows the player that you named, and uses all of your signs, is only tested.

### Trading posts

- No two players have the same post.
- `take` works exactly when a player at sea has a post, hasn't traded, and names a deckhand's post. The one exception is a post that someone else traded away in this watch, which is refused while its sign is unshared.
- A trade gives the player that post, costs no share, and leaves their vote and the marks alone. A refused `take` changes nothing.
- At sea, a player keeps their post until they trade or leave, and can't get a second trade without leaving. Nobody has traded when a voyage begins.

### Secrets

These are proved in src/privacy.stet.

- Until the voyage ends, what a player is told depends only on the signs that they've sensed since they last boarded, and on what the whole crew knows. The crew knows the chart, the shared clues, the marks, the posts, the votes, the commands given, and that they're still at sea. This covers boarding, leaving, and every command aboard from `sail` on, even one that's refused.
- Only the player who sensed a sign can give it away. Until they do, nobody else can share it, ask for it or take its post in that watch, even if that player trades or leaves.
- Within a watch, only a trade passes a post to a deckhand or to another player, whoever leaves or boards.

### Shares and votes

Most of these are proved in src/events.stet.

- A voyage has at most ten shares, counted by the clues in its log. That every `share` or `ask` that's answered goes in the log, and so costs a share and counts in the review, is only tested.
- At sea, a player with a post can `share` unless there are no shares left, or their sign has already been shared in this watch. Then it's refused.
- No refusal changes the crew or its voyage.
- The votes count as agreed exactly when all are in and one heading has the most. `hurry` picks a heading with the most votes, and the voter's own if it's one of those.
- A player at sea can always vote. Nobody else can undo that vote or restart the clock, except by sailing on, and 90 seconds after the watch's first vote that player's `hurry` sails the canoe. If someone leaves and the rest agree, they don't have to wait.

### Where the proofs stop

- They cover calls that return. That nothing panics is only tested.
- They end at observations, squares and symbols, and don't say that the printed text is right.
- The proof about secrets covers the messages meant for each player. It says nothing of delivering them or of timing, and a quick reply to `sail` is a weak hint of a following current.
- It also takes the currents to be unrelated to the chart, though one seed makes both, and anyone who knows the seed knows the voyage. A short `--seed`, such as a date, can be found from the chart in seconds. Without `--seed` there are 2^64 to try.
- The proofs about votes assume that the player is still aboard, and that the server has read their line. That their line is read within two seconds, and that nobody else can get them disconnected, are only tested. The server only sees what a player's system acknowledges, and that comes in steps. So in a crewmate's flood, someone whose client reads much less than 1 KB a second can seem to receive nothing for a minute, and be dropped.

## What's checked as it runs

Each voyage is checked as it's invented, and thrown away unless it can be won. It's proved that for a voyage that passes, some course makes landfall by the tenth watch. That one is always found is only tested.

## What's only tested

- **The printed text.** Tests on generated oceans and voyages read it back: every square of each sign's chart, with its legend, and which way the birds fly from it; what's noticed, shared, logged and matched in each watch; every square of a plot, with its letters and counts; and the review's track, bars, counts and ending, what it says of each mark, and every square of each watch's chart.
- **The "you alone" lines.** A log has just the unshared signs that its reader was told, in order, whoever comes, goes or trades. After the voyage, where the proof about secrets stops, they still go to nobody else.
- **Delivery.** Each connection gets just what its own crew addressed to it. A player who falls behind is told that lines were skipped, and plays on. Their own lines are still acted on in order, within two seconds. One who sends 2,000 lines at once and reads at full speed gets every reply.
- **Lost connections.** A player whose network dies leaves 60 to 80 seconds after the first line that they miss, and can board again. Until then, nobody can take their name. A break of 59 seconds costs nothing, and a player who reads 1 KB a second keeps their seat through a flood. slow/networks.py tries these on real sockets, over loopback. It takes five minutes, so run it by hand after a change to src/talk.stet, src/outbox.stet, src/link.stet or src/pacer.stet.
- **Variety.** Without `--seed`, voyages differ. The current may flow any way, whatever the swells, and usually holds.
- **The rest.** Tests also cover how commands are read, which plots are refused, the reason given for a refused trade, how islands are laid out, and how seats and posts are given out. They check that a deckhand answers, that a lost connection counts as leaving, and what happens to slow, silent or racing players.

To check all of this, run `stet prove --thorough` and then `stet test --thorough --scripts`.
