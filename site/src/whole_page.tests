// No claim says what a view draws, or what it hands to the rules. So these open made-up buildings,
// and compare all that the page says with the model.
import test_tabs { css }
import ./buildings
import ./expected
import ./logbook { Check, Outcome, Reading }
import ./model { all_ways }
import ./paths { Link }
import ./reading_back {
  checklist, failed_elsewhere, links_drawn, links_traced, next_test, progress, same_as_listed,
  stamps, statuses,
}
import ./sheet { Sheet }
import ./steps { opened }
import ./wording

with test_tabs

// Between them they have stale results, contradictions, ways round, and nothing left to try. In
// 541, a success with two branches contradicts a failure, and that changes the advice. The last two
// have repairs of every status, and the lowest detector with a retest isn't the one to try.
fn building() -> Sheet {
  seed: u32 = each(2, 3, 11, 13, 14, 15, 541, 55, 172)
  if seed is 55 | 172 { buildings.repaired(seed) } else { buildings.inspected(seed) }
}

fn named(links: [Link]) -> List<Text> { links.map(link => "{link.from}-{link.to}").sorted() }

// What's stamped beside equipment that isn't highlighted.
fn worst(drawn: Sheet, equipment: Int) -> Reading {
  order: List<(Reading, Outcome)> = [
    (:failed, :failed), (:retest, :failed), (:stale, :failed),
    (:worked, :worked), (:retest, :worked), (:stale, :worked),
  ]
  for (reading, outcome) in order {
    own = expected.checks(drawn, reading).filter(check => check.equipment == equipment)
    if own.any(check => drawn.log.observations[check].outcome == outcome) { return reading }
  }

  :untested
}

test "the hatching and the matrix are the model's" {
  set_time_limit(2m)
  drawn = building()
  tab = opened(drawn)
  expect links_drawn(tab, "line") == named(drawn.wiring.links)
  expect links_drawn(tab, "hatching") == named(expected.suspects(drawn))
  expect links_drawn(tab, "proved") == named(expected.proved(drawn))

  var cells = List<Text>()
  for detector in expected.detectors(drawn) {
    cells.push("{detector} detector")
    for equipment in expected.equipment(drawn) {
      cells.push(expected.reading(drawn, Check { detector, equipment })?.name else "–")
    }
  }

  expect tab.texts(css("#matrix tbody td")).map(cell => cell.lower_ascii()) == cells
}

test "each detector's trace, checklist and stamps are the model's" {
  set_time_limit(2m)
  drawn = building()
  tab = opened(drawn)
  links = drawn.wiring.links
  for detector in expected.detectors(drawn) {
    var rows = List<Text>(), stamped = List<Text>(), cut_off = List<Text>()
    for equipment in expected.equipment(drawn) {
      reading = expected.reading(drawn, Check { detector, equipment })
      is_wired = not all_ways(links, detector, equipment).is_empty()
      stamp = if is_wired and reading is some(own) { own } else { worst(drawn, equipment) }
      stamped.push(stamp.name)
      listed = reading else continue
      name = "{equipment} {drawn.parts[equipment].name}"
      rows.push("{name}: {listed.name}")
      if not is_wired { cut_off.push(name) }
    }

    tab.click("Test Detector ({detector})")
    expect links_traced(tab)
      == named(links.filter(link => not all_ways(links, detector, link.from).is_empty()))
    expect checklist(tab) == rows and stamps(tab) == stamped.join(" ")
    expect tab.texts(css("#checklist li:has(small) .part-name")) == cut_off
    others = expected.checks(drawn, :failed).filter(check => check.detector != detector)
    expect failed_elsewhere(tab)
      == expected.equipment(drawn)
        .filter(
          it => others.any(check => check.equipment == it)
            and not all_ways(links, detector, it).is_empty()
        )
        .map(it => "{it}")
  }
}

test "whichever detector is traced, paper has the model's stamps over all of them" {
  set_time_limit(2m)
  drawn = building()
  tab = opened(drawn)
  for detector in expected.detectors(drawn) {
    tab.click("Test Detector ({detector})")
    tab.set_printing(true)
    expect stamps(tab) == expected.equipment(drawn).map(it => worst(drawn, it).name).join(" ")
    expect not tab.is_visible(css(".trace, .operated, .tick-box"))
    tab.set_printing(false)
  }
}

test "the leads, the cautions and the next test are the model's" {
  set_time_limit(2m)
  drawn = building()
  tab = opened(drawn)
  failures = expected.checks(drawn, :failed)
  leads = expected.suspects(drawn)
    .map(link => {
      (-failures.count(check => expected.needed(drawn, check).has(link)), link.from, link.to)
    })
    .sorted()
  expect tab.texts(css(".lead .numeral")) == leads.flat_map(((_, from, to)) => ["{from}", "{to}"])
  expect tab.texts(css("#findings small"))
    == leads.map(lead => "explains {-lead.0} of {failures.size}")

  var cautions = expected.contradictions(drawn, expected.proved(drawn))
    .map(check => wording.contradiction(drawn, check))
  due = expected.checks(drawn, :retest).size
  if due > 0 {
    cautions.push(
      "{due.with_noun("result needs", "results need")} a retest after a repair, and won't count until then."
    )
  }

  stale = expected.checks(drawn, :stale).size
  if stale > 0 {
    cautions.push(
      "Rewiring has made {stale.with_noun("result", "results")} stale. What's stale isn't counted."
    )
  }

  expect tab.texts(css(".caution")) == cautions
  expect next_test(tab) == match expected.next_test(drawn) {
    some(next) => wording.suggestion(drawn, next, leads.size)
    none => "There's nothing left to try: all that's wired to a detector has a result."
  }
}

test "the repairs' statuses and the detectors' buttons are the model's" {
  set_time_limit(2m)
  drawn = building()
  tab = opened(drawn)
  expect statuses(tab) == expected.statuses(drawn)
  badges = expected.detectors(drawn).map(detector => {
    readings = expected.equipment(drawn)
      .map(equipment => Check { detector, equipment })
      .filter(check => not expected.ways(drawn, check).is_empty())
      .map(check => expected.reading(drawn, check))
    if readings.is_empty() { return "" }
    if readings.has(:failed) { return "Has a failure" }
    if readings.all(it => it == :worked) { "Done" } else { "More to do" }
  })

  expect progress(tab).join(", ") == badges.join(", ")
}

test "each detector's Same as… menu is the model's" {
  set_time_limit(2m)
  drawn = building()
  tab = opened(drawn)
  for detector in expected.detectors(drawn) {
    var items = List<Text>()
    for source in expected.detectors(drawn) {
      count = expected.same_as(drawn, detector, source).size
      if count > 0 {
        items.push("{source} Detector · {count.with_noun("mark", "marks")}")
      }
    }

    tab.click("Test Detector ({detector})")
    expect same_as_listed(tab) == if items.is_empty() { none } else { items.join("; ") }
  }
}
