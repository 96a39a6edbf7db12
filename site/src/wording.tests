import ./model { day }
import ./sample

test "a survey owns up to the suspects that it can't tell apart" {
  next = Suggestion { detector: 5, watch: [15, 16, 20], purpose: :survey }
  step = "Trip Stair head (5), and watch Lobby bell (15), Landing bell (16) and Stair fan (20)."
  expect suggestion(sample.library(), next, each(0, 1)) == "Carry on with the inspection. {step}"
  expect suggestion(sample.library(), next, 2)
    == "No test that's left can tell the hatched links apart, so carry on with the rest. {step}"
  expect suggestion(sample.library(), Suggestion { ..next, purpose: :narrow }, 2)
    == "{step} That best tells the hatched links apart."
}

test "the last hatched link isn't called the answer unless it explains every failure" {
  expect verdict(2, 0, [Lead { link: Link { from: 11, to: 18 }, explains: 1 }])
    == "1 link is in doubt, but no one break explains every failure."
}

expect refusal(sample.library(), Link { from: 15, to: 11 }, :from_equipment)
  == "Lobby bell (15) is the end of the line, so it can't feed anything."

test "the question says what will go, even from a building with no name" {
  var drawn = sample.library()
  drawn.building = ""
  for number in [15, 16] { drawn.remove_part(number) }
  drawn.disconnect(Link { from: 11, to: 18 })
  expect loss(drawn, :sheet(:start_example))
    == "This unnamed building will go, with its 18 parts and 2 results, of which 1 is stale."
}

test "the question counts the repairs too" {
  var drawn = sample.library()
  drawn.record_repair(day, :part(11), "")
  expect loss(drawn, :sheet(:start_blank))
    == "Alder Street Library will go, with its 20 parts, 4 results and 1 repair."
  drawn.record_repair(day, :part(1), "")
  drawn.disconnect(Link { from: 11, to: 18 })
  expect loss(drawn, :sheet(:clear_results))
    == "Alder Street Library will lose its 4 results, of which 1 is stale, and 2 repairs."
}

test "the question has its commas in the right places, whatever it has to count" {
  cases: List<(Bool, Bool, Text, Text)> = [
    (false, false, "4 results", "20 parts and 4 results"),
    (false, true, "4 results and 1 repair", "20 parts, 4 results and 1 repair"),
    (true, false, "4 results, of which 1 is stale", "20 parts and 4 results, of which 1 is stale"),
    (
      true,
      true,
      "4 results, of which 1 is stale, and 1 repair",
      "20 parts, 4 results, of which 1 is stale, and 1 repair",
    ),
  ]
  for (has_stale, has_repair, cleared, discarded) in cases {
    var drawn = sample.library()
    drawn.building = "Baths, east"
    if has_stale { drawn.disconnect(Link { from: 11, to: 18 }) }
    if has_repair { drawn.record_repair(day, :part(1), "") }
    expect loss(drawn, :sheet(:clear_results)) == "Baths, east will lose its {cleared}."
    expect loss(drawn, :sheet(:start_blank)) == "Baths, east will go, with its {discarded}."
  }
}
