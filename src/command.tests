expect parse("  JOIN Tern\tAnn ") == :join("tern", "ann")
expect parse(" Say  Fair winds, Zoë ") == :aboard(:say("Fair winds, Zoë"))
expect parse("join tern") fails :bad_name
expect parse("join tern ann:") fails :bad_name
expect parse("join tern {"a".repeat(21)}") fails :bad_name
expect parse("say hi\rbo leaves.") fails :unprintable
expect parse([0xff]) fails :unprintable
expect parse("steer NW") == :aboard(:steer(:nw))
expect parse("steer up") fails :bad_heading
expect parse("chart cross") == :aboard(:chart(:cross_swell))
expect parse("chart clouds") fails :bad_sense
expect parse("ask stars") == :aboard(:ask(:star))
expect parse("TAKE Birds") == :aboard(:trade(:birds))
expect parse("take") fails :bad_sense
expect parse("take birds cross") fails :bad_sense
expect parse("point K7") == :aboard(:point(Square { column: 10, row: 6 }))
expect parse("point K70") fails :bad_square
expect parse("plot") == :aboard(:plot(none)) and parse("Plot BO") == :aboard(:plot("bo"))
expect parse("plot bo:") fails :unknown_name
expect parse("plot bo cy") fails :unknown_name
expect parse("review all") fails :bad_watch
expect parse("\u{3000}say hi") fails :unknown_command
expect parse("dance") fails :unknown_command

test "any line is read or refused" (start: Start, rest: List<u8>) {
  _ = parse(concat([start.name, " ", rest])) catch _ { return }
}

type Start = join | say | steer | chart | ask | point | plot | review
