# Reading the Swells

A cooperative navigation game, played over TCP with a plain line client.
