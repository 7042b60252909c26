// The pages that explain the game.

pub const welcome = """
    ~~~ Reading the Swells ~~~
    Find an island together, in a canoe that nobody can see.
    Type: join CANOE NAME   (friends join the same canoe), or: rules, help
    A canoe's name is its password, so choose one that strangers won't guess.
    """

pub const commands = """
    join CANOE NAME  board a canoe, with up to three others
    say WORDS        talk to the crew, while ashore
    sail             begin a voyage
    share            tell the crew your observation (costs a share)
    ask SIGN         have a deckhand tell theirs: swell, stars, birds, cross (costs a share)
    take SIGN        trade your post for a deckhand's, once in a voyage (costs no share)
    match            show the squares that fit what you've sensed and heard in this watch
    point K7         tell the crew where you think the canoe is: your mark for this watch
    plot [NAME]      draw where we could be now, from your last mark before this watch, or theirs
    steer NE         vote for a heading: N, NE, E, SE, S, SW, W or NW
    hurry            sail without a silent crewmate, or break a tie, after 90 seconds
    look             see this watch again, with the votes and marks so far
    log              list the headings, the shared clues, your own signs and the marks
    chart [SIGN]     draw the ocean, or where to find: swell, stars, birds, cross
    review [WATCH]   after a voyage, see how the clues narrowed your position, and who was right
    rules            learn how the ocean works
    leave, quit      leave the canoe, or the game
    """

pub const departure = """
    Each watch we sail 2 squares, and an unknown current carries us 1 more.
    Try: plot, match, share, point K7, and then: steer NE. For more: rules, help
    """

pub const rules = """
    THE VOYAGE  End a watch on or beside the goal, within 12 watches. In each, the
      canoe sails 2 squares on your heading, and the current carries it 1 more.
      Diagonal steps count as 1. The current may flow any way at first. It usually
      holds, but may turn one point in a watch, say from N to NE or NW. Islands are
      low, and you slip past them. A reef keeps you on the chart.
    THE SIGNS  Each of you reads one, and deckhands read the rest. None ever lies.
      swell, cross  An island blocks a swell for 5 squares behind it, and bends it
                    on either side of that lee. See: chart swell, chart cross
      stars         Each band of 3 rows has its own star, rising in the east.
      birds         Within 3 squares of land, they fly toward the nearest island,
                    on the compass point that leads most directly to it. Among
                    equally near islands, they make for the northernmost, and
                    among those the westernmost. On an island, they nest.
      The bow is the front, port is left and starboard is right. The beam is
      straight out to the side, and the quarter is behind that.
    THE CREW  You have 10 shares among you for the whole voyage, so save them for
      signs that matter. Pointing and voting are free. When all have voted, the
      heading with the most votes is sailed. If you leave at sea, nobody reads
      your sign until the next watch.
    TRADING  Once in a voyage, you may trade posts with a deckhand: take birds
      It's free, and you sense the new sign at once. The deckhand takes your old
      post, but its sign for that watch is still yours. Unless it's been shared,
      nobody else can ask for it or take it until the next watch.
    ADVICE  Point in every watch, and plot in the next. One watch on from a mark or
      from home, and clear of the reef, the plot is a ring of 8 squares. Its middle
      is where you'd be with no current, so if the mark was right, the step from
      there to one of the o squares is the current. It usually holds, so favor the
      same side of the next ring. If you're lost, aim for the goal's lee or its birds.
    """
