// What any connection can type: the pages that explain the game, and lines that are mistakes.
import server/scenarios
import ../main { with_server }
import ./players { board, receive, refused, send, set_sail }

test "the welcome says to choose a canoe's name as a password" with scenarios {
  with_server(() => {
    expect receive("ann").contains("its password, so choose one that strangers won't guess.")
  })
}

test "the rules and commands can be read before boarding" with scenarios {
  with_server(() => {
    _ = receive("ann")
    expect send("ann", "rules").starts_with("THE VOYAGE")
    expect send("ann", "help").starts_with("join CANOE NAME")
  })
}

test "the help, the advice and the hint on setting out all show plot" with scenarios {
  with_server(() => {
    board("tern", ["ann"])
    expect send("ann", "help").contains("\nplot [NAME] ")
    advice = send("ann", "rules").cut_text("ADVICE").1 else panic("the rules end with advice")
    expect advice.contains("the plot is a ring") and advice.contains("is the current")
    expect send("ann", "sail").contains("Try: plot, ")
  })
}

test "the help and the rules show take" with scenarios {
  with_server(() => {
    expect send("ann", "help").contains("\ntake SIGN ")
    expect send("ann", "rules").contains("trade posts with a deckhand: take birds\n")
  })
}

test "the rules and the birds' chart both say which island birds pick" with scenarios {
  line = each("rules", "chart birds")
  with_server(() => {
    set_sail(["ann"])
    page = send("ann", line).words().list().join(" ")
    expect page.contains(
      "Among equally near islands, they make for the northernmost, and among those the westernmost."
    )
  })
}

test "a mistake is explained, and the connection stays open" with scenarios {
  with_server(() => {
    _ = receive("ann")
    expect send("ann", "dance") == refused(:unknown_command)
    expect send("ann", "say hi") == refused(:not_aboard)
    expect send("ann", "x".repeat(5000)) == refused(:too_long)
    expect send("ann", "  ") == ""
    board("tern", ["ann"])
    expect send("ann", "join shark ann") == refused(:already_aboard)
  })
}

test "a line can have 512 bytes, whichever way it ends" with scenarios {
  return_mark = each("", "\r")
  longest = "a".repeat(508)
  with_server(() => {
    board("tern", ["ann"])
    expect send("ann", "say {longest}{return_mark}") == "ann says: {longest}\n"
    expect send("ann", "say {longest}a{return_mark}") == refused(:too_long)
    expect send("ann", "say hi") == "ann says: hi\n"
  })
}
