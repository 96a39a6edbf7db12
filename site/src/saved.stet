// A sheet as it's kept in the browser, or in a file.
import json { Json }
import ./logbook { Check, Observation }
import ./parts { Part }
import ./paths { Link }
import ./sheet { Sheet }

pub data Entry { check: Check, seen: Observation }

pub data Saved {
  building: Text,
  next_number: Int,
  parts: List<Part>,
  links: List<Link>,
  results: List<Entry>,
}

pub Saved is Json

pub fn from_sheet(drawn: Sheet) -> Saved {
  Saved {
    building: drawn.building,
    next_number: drawn.next_number,
    parts: drawn.parts.values(),
    links: drawn.wiring.links,
    results: drawn.log.observations.map((check, seen) => Entry { check, seen }),
  }
}

// Draws the sheet again an edit at a time, so a file is held to the same rules as a person is.
// Returns none if any of it is refused.
pub fn Saved.to_sheet(self) -> Sheet? {
  if @next_number > sheet.max_number { return none }
  var drawn = Sheet(@building)
  for part in @parts.sorted_by(it => it.number) {
    if part.number >= @next_number { return none }
    drawn.skip_to_number(part.number)
    if drawn.add_part(part.kind, part.name, part.cell) != part.number { return none }
  }

  drawn.skip_to_number(@next_number)
  for link in @links {
    if drawn.connect(link) is not none { return none }
  }

  for entry in @results {
    if not drawn.restore(entry.check, entry.seen) { return none }
  }

  drawn
}

pub fn read(text: Str) -> Sheet? { (try json.try_decode<Saved>(text)).to_sheet() }
pub fn write(drawn: Sheet) -> Text { json.encode(from_sheet(drawn)) }

pub fn checked(text: Str) -> Saved? { from_sheet(try read(text)) }
