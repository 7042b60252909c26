# Reading the Swells

A cooperative navigation game for one to four players, inspired by Pacific wayfinding and set on an invented ocean. You have a chart with no position marker, and twelve watches to reach an island through a current that nobody knows. Each player senses one thing: the long swell, the stars, the birds or the cross swell. The crew may share only ten observations. At the end, the server shows your true track, and how each shared clue narrowed where you could have been.

## Play

    stet build
    tmp/main --listen 127.0.0.1:4040

Each player connects with a line client, such as `nc 127.0.0.1 4040`, and joins the same canoe. Deckhands take the spare posts, so you can also try it alone:

    join tern ann
    rules
    sail
    chart swell
    share
    ask birds
    match
    point K7
    steer NE

`help` lists every command. A review has lines like these, with a `#` for each square that's still possible and a dash for each that a clue ruled out:

    ########                  8  Watch 1 (a): sailed E, drifted E, to G10
    #####---             8 -> 5    bo: the Turtle star rises dead ahead
    ###--                5 -> 3    cy: birds make for land dead astern (to W)

Start the server with `--seed 7` to get the same voyage every time. There are no accounts, and nothing is saved. Anyone who knows a canoe's name can take a free seat in it.

## What's proved

- Every set of possible positions in the review includes the canoe's true place, before and after each clue.
- Each set has exactly the squares that some run of currents could lead to, given the headings and the clues shared up to then. Nothing else narrows it.
- Each observation, and each clue in the log, is worked out from the true place and heading of its watch.
- A swell is blocked exactly when an island lies within five squares straight up it. An open swell comes from its charted direction. There are birds exactly when land is within three squares.
- A voyage has at most ten shares. A refused share changes nothing, and no player can share what another member of the crew senses.
- A review exists exactly when the voyage is over.

The proofs about positions use the game's own rules for moving and sensing, so they don't show that those rules are right.

## What's only tested

- How far a canoe moves, which way a swell bends, which star rises and which way birds fly.
- That no message gives away the canoe's place or another player's unshared observation.
- Turning the review and the charts into text, reading commands, voting, joining, leaving, and slow or silent players.

That a voyage can be won is checked each time one is invented, and tested.
