// A sheet as it's kept in the browser, or in a file.
import json { Json }
import ./logbook { Check, Observation }
import ./parts { Part }
import ./paths { Link, leads }
import ./repairs { Repair }
import ./sheet { Sheet }

pub data Entry { check: Check, seen: Observation }

pub data Saved {
  building: Text,
  next_number: Int,
  parts: List<Part>,
  links: List<Link>,
  results: List<Entry>,
  repairs: List<Repair> = [],
}

pub Saved is Json

// Whether the file has all that's on the sheet, and nothing else.
spec fn describes(file: Saved, drawn: Sheet) -> Bool {
  file.building == drawn.building
    and file.next_number == drawn.next_number
    and has_parts(drawn, file.parts)
    and file.parts.all_distinct(part => part.number)
    and file.links == drawn.wiring.links
    and file.repairs == drawn.log.repairs
    and file.results.all_distinct(entry => entry.check)
    and (every entry in file.results { drawn.log.observations.get(entry.check) == entry.seen })
    and every check, seen in drawn.log.observations { file.results.has(Entry { check, seen }) }
}

spec fn has_parts(drawn: Sheet, listed: [Part]) -> Bool {
  (every part in listed { drawn.parts.get(part.number) == part })
    and every _, part in drawn.parts { listed.has(part) }
}

pub fn from_sheet(drawn: Sheet) -> Saved {
  claim describes(result, drawn)

  Saved {
    building: drawn.building,
    next_number: drawn.next_number,
    parts: drawn.parts.values(),
    links: drawn.wiring.links,
    results: drawn.log.observations.map((check, seen) => Entry { check, seen }),
    repairs: drawn.log.repairs,
  }
}

// Draws the sheet again an edit at a time, so a file can't break a sheet's rules. Its names are
// taken as they are. Returns none if any of it is refused.
pub fn Saved.to_sheet(self) -> Sheet? {
  claim every original: Sheet {
    if describes(self, original) { result == original }
  }

  // A file that opens keeps every result and repair that's in it, and has no two for one check.
  claim if result is some(opened) {
    (every entry in @results { opened.log.observations.get(entry.check) == entry.seen })
      and @results.all_distinct(entry => entry.check)
      and opened.log.repairs == @repairs
  }

  if @next_number > sheet.max_number { return none }
  var drawn = try with_parts(@building, @parts.sorted_by(it => it.number), @next_number)
  drawn.skip_to_number(@next_number)
  if not connect_all(edit drawn, @links) { return none }
  if not drawn.restore_repairs(@repairs) { return none }
  if not restore_all(edit drawn, @results) { return none }
  drawn
}

fn with_parts(building: Str, listed: [Part], limit: Int) -> Sheet? {
  proved require limit <= sheet.max_number
  claim if can_be_placed(listed, limit) { result is not none }
  claim if result is some(placed) {
    placed.building == building
      and placed.next_number <= max(limit, 1)
      and placed.wiring.links.is_empty()
      and placed.log.observations.is_empty()
      and placed.log.repairs.is_empty()
      and has_parts(placed, listed)
  }

  var drawn = Sheet(building)
  for at, part in listed {
    invariant has_parts(drawn, listed[..at])
    invariant drawn.next_number == if at == 0 { 1 } else { listed[at - 1].number + 1 }

    if part.number >= limit { return none }
    drawn.skip_to_number(part.number)
    if drawn.add_part(part.kind, part.name, part.cell) != part.number { return none }
  }

  drawn
}

spec fn can_be_placed(listed: [Part], limit: Int) -> Bool {
  every at, part in listed {
    1 <= part.number < limit and part.kind.fits(part.cell) and every earlier in 0..at {
      listed[earlier].number < part.number and listed[earlier].cell != part.cell
    }
  }
}

fn connect_all(edit drawn: Sheet, links: [Link]) -> Bool {
  proved require drawn.wiring.links.is_empty()
  claim drawn.building == old drawn.building and drawn.next_number == old drawn.next_number
  claim identical(drawn.parts, old drawn.parts) and identical(drawn.log, old drawn.log)
  claim if can_be_wired(old drawn.parts, links) { result }
  claim if result { drawn.wiring.links == links }

  for at, link in links {
    invariant drawn.wiring.links == links[..at]

    // A loop among the first few links would be a loop among them all.
    proof paths.leads_with_more(drawn.wiring.links, links, link.to, link.from)
    if drawn.connect(link) is not none { return false }
  }

  true
}

spec fn can_be_wired(all_parts: Map<Int, Part>, links: [Link]) -> Bool {
  every at, link in links {
    sheet.has_terminals(all_parts, link)
      and not leads(links, link.to, link.from)
      and every earlier in 0..at { links[earlier] != link }
  }
}

fn restore_all(edit drawn: Sheet, entries: [Entry]) -> Bool {
  proved require drawn.log.observations.is_empty()
  claim drawn.building == old drawn.building and drawn.next_number == old drawn.next_number
  claim identical(drawn.parts, old drawn.parts) and identical(drawn.wiring, old drawn.wiring)
  claim identical(drawn.log.repairs, old drawn.log.repairs)
  claim result
    == (entries.all_distinct(entry => entry.check)
      and every entry in entries { could_be_seen(old drawn, entry) })
  claim if result {
    (every entry in entries { drawn.log.observations.has(entry.check) })
      and every check, seen in drawn.log.observations { entries.has(Entry { check, seen }) }
  }

  for at, entry in entries {
    invariant every done in entries[..at] {
      could_be_seen(old drawn, done) and drawn.log.observations.has(done.check)
    }

    invariant every check, seen in drawn.log.observations {
      entries[..at].has(Entry { check, seen })
    }

    if drawn.log.observations.has(entry.check) { return false }
    if not drawn.restore(entry.check, entry.seen) { return false }
  }

  true
}

spec fn could_be_seen(drawn: Sheet, entry: Entry) -> Bool {
  sheet.has_ends(drawn.parts, entry.check)
    and not entry.seen.route.is_empty()
    and sheet.is_numbered_below(entry.seen.route, drawn.next_number)
    and logbook.agrees_with(drawn.log.repairs, entry.check, entry.seen)
}

pub fn read(text: Str) -> Sheet? { (try json.try_decode<Saved>(text)).to_sheet() }
pub fn write(drawn: Sheet) -> Text { json.encode(from_sheet(drawn)) }

// How the browser's copy is read, so that the page only holds what can be drawn.
pub fn checked(text: Str) -> Saved? {
  claim if result is some(file) { file.to_sheet() is not none }

  from_sheet(try read(text))
}

// Any sheet opens just as it was saved, from a file or from the browser's copy.
pub proof fn reads_back(drawn: Sheet) {
  claim from_sheet(drawn).to_sheet() == drawn
  claim read(write(drawn)) == drawn
  claim if checked(write(drawn)) returns kept { kept is some(file) and file.to_sheet() == drawn }
}
