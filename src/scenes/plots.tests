// Carrying a mark forward with `plot`.
import server/scenarios
import ../main { with_server }
import ./players {
  Exit, all_steer, board, depart, marks_in, receive, refused, send, set_sail, showing, take_turns,
}
import ./seed_7 { first_star }

test "a first plot starts from home, and uses the signs that match would" with scenarios {
  with_server(() => {
    set_sail(["ann", "bo"])
    plot = send("bo", "plot")
    expect showing("x", plot) == "S12 T12 U12" and showing("o", plot) == "S13 U13 S14 T14 U14"
    expect plot.contains("\nFrom home: 8 squares in reach, and the signs fit 5.\n")
    expect plot.ends_with("The signs used:\n  bo: {first_star}\n")
    expect receive("ann") == ""

    expect showing("o", send("ann", "plot")) == "S12 T12 U12 S13 U13 S14 T14 U14"
    expect send("ann", "ask birds").ends_with("9 shares left.\n")
    expect showing("o", send("ann", "plot")) == "S14"
  })
}

test "a plot starts from my latest mark in an earlier watch, right or wrong" with scenarios {
  with_server(() => {
    set_sail(["ann", "bo"])
    take_turns([("ann", "point T14"), ("bo", "point U12"), ("ann", "point S14")])
    all_steer(["ann", "bo"], "n")
    right = send("ann", "plot")
    expect showing("a", right) == "S14" and showing("o", right) == "R11 S11 T11 R12 T12 R13 S13 T13"
    expect not right.contains("wrong")

    wrong = send("bo", "plot")
    expect showing("a", wrong) == "U12" and showing("x", wrong) == "T9 U9 V9 T10 V10 T11 U11 V11"
    expect wrong.ends_with("\nThat mark was wrong. Try: match\n")
    _ = send("bo", "point R13")
    expect send("bo", "plot") == wrong
  })
}

test "a plot follows every heading since its mark" with scenarios {
  with_server(() => {
    set_sail(["ann", "bo"])
    _ = send("ann", "point S14")
    for heading in ["n", "ne"] { all_steer(["ann", "bo"], heading) }
    plot = send("ann", "plot")
    expect plot.contains(
      "From ann's mark at S14 in watch 1: 16 squares in reach, and the signs fit 14."
    )
    expect showing("x", plot) == "S8 W8"
    _ = send("ann", "ask birds")
    expect showing("o", send("ann", "plot")) == "T12 U12"
  })
}

test "the signs of earlier watches play no part in a plot" with scenarios {
  with_server(() => {
    set_sail(["ann", "bo"])
    _ = send("ann", "ask birds")
    all_steer(["ann", "bo"], "n")
    plot = send("ann", "plot")
    expect plot.contains("From home: 16 squares in reach, and the signs fit 15.")
    expect showing("x", plot) == "R9"
  })
}

test "the reef holds a plot on the chart, and an o hides a letter" with scenarios {
  with_server(() => {
    set_sail(["ann", "bo"])
    _ = send("ann", "point A1")
    all_steer(["ann", "bo"], "n")
    plot = send("ann", "plot")
    expect showing("o", plot) == "A1 B1" and showing("a", plot) == ""
    expect plot.contains(
      "From ann's mark at A1 in watch 1: 2 squares in reach, and the signs fit 2."
    )
  })
}

test "I can test a crewmate's mark against my own signs, and they aren't told" with scenarios {
  with_server(() => {
    set_sail(["ann", "bo"])
    expect showing("o", send("ann", "plot bo")) == "S12 T12 U12 S13 U13 S14 T14 U14"
    expect receive("bo") == ""

    take_turns([("ann", "point T14"), ("bo", "point U12"), ("ann", "point S14")])
    all_steer(["ann", "bo"], "n")
    plot = send("bo", "plot ann")
    expect showing("o", plot) == "R13 S13 T13" and showing("x", plot) == "R11 S11 T11 R12 T12"
    expect showing("a", plot) == "S14"
    expect plot.contains(
      "From ann's mark at S14 in watch 1: 8 squares in reach, and the signs fit 3."
    )
    expect receive("ann") == ""
    expect send("bo", "plot bo") == send("bo", "plot")
  })
}

test "a leaver's marks can be plotted, and go to whoever takes the name" with scenarios {
  way = each(Exit.all)
  with_server(() => {
    set_sail(["ann", "bo"])
    _ = send("bo", "point S14")
    all_steer(["ann", "bo"], "n")
    depart("bo", way)
    expect send("ann", "plot bo").contains("From bo's mark at S14 in watch 1: ")
    expect send("ann", "plot cy") == refused(:unknown_name)

    for text in [send("other", "join tern bo"), send("other", "log")] {
      expect not text.contains("you alone") and marks_in(text) == ["bo pointed at S14"]
    }

    expect send("other", "plot")
      .contains("From bo's mark at S14 in watch 1: 8 squares in reach, and the signs fit 8.")
    expect send("other", "point R13") == "bo thinks we're near R13.\n"
    expect marks_in(send("ann", "log")) == ["bo pointed at S14"]
  })
}

test "a leaver can be plotted only if they made a mark, if just in this watch" with scenarios {
  with_server(() => {
    set_sail(["ann", "bo", "cy"])
    _ = send("bo", "point S14")
    for player in ["bo", "cy"] { depart(player, :leave) }
    _ = receive("ann")
    expect send("ann", "plot bo").contains("From home: 8 squares in reach")
    expect send("ann", "plot cy") == refused(:unknown_name)
  })
}

test "there's no plot ashore" with scenarios {
  with_server(() => {
    board("tern", ["ann", "bo"])
    expect send("ann", "plot\nplot bo\nplot cy").count(refused(:not_at_sea)) == 3
  })
}
