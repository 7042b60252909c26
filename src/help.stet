// The pages that explain the game.

pub const welcome = """
    ~~~ Reading the Swells ~~~
    Find an island together, in a canoe that nobody can see.
    Type: join CANOE NAME   (friends join the same canoe), or: help
    """

pub const commands = """
    join CANOE NAME  board a canoe, with up to three others
    say WORDS        talk to the crew, while ashore
    sail             begin a voyage
    share            tell the crew your observation (costs a share)
    ask SIGN         have a deckhand tell theirs: swell, stars, birds, cross (costs a share)
    match            mark the squares that fit what you've sensed and heard in this watch
    point K7         tell the crew where you think the canoe is
    steer NE         vote for a heading: N, NE, E, SE, S, SW, W or NW
    hurry            sail without a silent crewmate, or break a tie, after 90 seconds
    look             see this watch again, with the votes so far
    log              list the headings and the shared clues
    chart [SIGN]     draw the ocean, or where to find: swell, stars, birds, cross
    review [WATCH]   after a voyage, see how the clues narrowed your position
    leave, quit      leave the canoe, or the game
    """
