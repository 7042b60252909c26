// The pages that explain the game.

pub const welcome = """
    ~~~ Reading the Swells ~~~
    Find an island together, in a canoe that nobody can see.
    Type: join CANOE NAME   (friends join the same canoe), or: help
    """

pub const commands = """
    join CANOE NAME  board a canoe, with up to three others
    say WORDS        talk to the crew
    leave, quit      leave the canoe, or the game
    """
