// The whole document: the parts, their wiring, the results and the repairs. Every edit goes
// through here.
import time { Date }
import ./logbook {
  Check, Logbook, Observation, Outcome, Reading, is_route, is_touched, is_touched_by, shows,
}
import ./parts { Cell, Kind, Part, Role }
import ./paths { Link, can_cross, leads, touches }
import ./repairs { Repair, Subject }
import ./routes
import ./wiring { Wiring }

// Nobody gets near this by adding parts, but a file can start there.
pub const max_number = 1_000_000_000

pub type Sheet {
  pub building: Text,
  pub readonly parts: Map<Int, Part> = Map(),
  pub readonly wiring: Wiring = Wiring(),
  pub readonly log: Logbook = Logbook(),
  pub readonly next_number: Int = 1,
}
  // A number is never used again, so a new part can't take over the results of an old one.
  claim every number, part in @parts { part.number == number and 1 <= number < @next_number }
  claim 1 <= @next_number <= max_number
  claim every _, seen in @log.observations { is_numbered_below(seen.route, @next_number) }
  claim every repair in @log.repairs { repair.fits(@next_number) }
  // Each part has a cell to itself, in its own columns.
  claim every number, part in @parts {
    part.kind.fits(part.cell)
      and every other, beside in @parts { other == number or beside.cell != part.cell }
  }
  // No link or result is left hanging from a part that has gone, or from the wrong kind of part.
  claim every link in @wiring.links { has_terminals(@parts, link) }
  claim every check, seen in @log.observations {
    has_ends(@parts, check) and not seen.route.is_empty()
  }

pub type Refusal = no_such_part | would_loop | already_linked | from_equipment | into_detector

pub fn Sheet.new(building: Str) -> Sheet { Sheet { building } }

pub fn Sheet.has_numbers_left(self) -> Bool { @next_number < max_number }

// Returns the new part's number, or none if it can't go in that cell or there's no number for it.
pub fn Sheet.add_part(edit self, kind: Kind, name: Str, cell: Cell) -> Int? {
  claim identical(@log, old @log) and identical(@wiring, old @wiring)

  // No result mentions the new part, so it can't stand in for one that was removed.
  claim every check, seen in @log.observations {
    result != check.detector
      and result != check.equipment
      and every link in seen.route { result != link.from and result != link.to }
  }

  claim every repair in @log.repairs {
    every number, _ in repair.names { result != number }
  }

  claim (result is not none)
    == (old @next_number < max_number
      and kind.fits(cell)
      and every _, part in old @parts { part.cell != cell })
  claim if result is some(added) {
    added == old @next_number
      and @next_number == added + 1
      and @building == old @building
      and @parts.get(added) == Part { number: added, kind, name, cell }
      and every other: Int {
        other == added or @parts.get(other) == (old @parts).get(other)
      }
  } else {
    identical(self, old self)
  }

  if not @has_numbers_left() or not kind.fits(cell) or @part_at(cell) is not none { return none }
  number = @next_number
  @parts[number] = Part { number, kind, name, cell }
  @next_number += 1
  number
}

// Leaves a gap in the numbers, where parts were once removed.
pub fn Sheet.skip_to_number(edit self, number: Int) {
  proved require number <= max_number

  @next_number = max(@next_number, number)
}

// Its links go with it, and so do its own results. Just those that passed through it go stale.
pub fn Sheet.remove_part(edit self, number: Int) {
  claim @building == old @building and @next_number == old @next_number
  claim identical(@log.repairs, old @log.repairs)
  claim every other: Int {
    @parts.get(other) == if other == number { none } else { (old @parts).get(other) }
  }

  claim every link: Link {
    @wiring.links.has(link) == ((old @wiring.links).has(link) and not touches(link, number))
  }

  claim every check: Check {
    is_its_own = check.detector == number or check.equipment == number
    @log.observations.get(check)
      == if is_its_own { none } else { (old @log).observations.get(check) }
  }

  claim every check, seen in @log.observations {
    if is_route(seen.route, old @wiring.links, check) {
      is_route(seen.route, @wiring.links, check)
        == every link in seen.route { not touches(link, number) }
    }
  }

  @wiring.remove(@wiring.links.filter(link => link.from == number or link.to == number))
  @log.forget_part(number)
  @parts.retain((other, _) => other != number)
  proof logbook.stale_just_if_cut(@log, old @wiring.links, @wiring.links)
}

pub fn Sheet.rename(edit self, number: Int, name: Str) {
  claim identical(self, Sheet { ..old self, parts: @parts }) and @parts.size == old @parts.size
  claim every other, was in old @parts {
    @parts.get(other) is some(now)
      and now == if other == number { Part { ..was, name: now.name } } else { was }
  }

  if edit @parts.get(number) is some(part) {
    part.name = if name.is_blank() { part.kind.title } else { name.trim() }
  }
}

// If another part is in that cell, the two change places.
pub fn Sheet.move_part(edit self, number: Int, cell: Cell) {
  claim identical(self, Sheet { ..old self, parts: @parts }) and @parts.size == old @parts.size
  claim every other, was in old @parts {
    is_involved = other == number or was.cell == cell
    @parts.get(other) is some(now)
      and now == if is_involved { Part { ..was, cell: now.cell } } else { was }
  }

  part = copy (@parts.get(number) else return)
  if not part.kind.fits(cell) { return }
  if @part_at(cell) is some(other) { @parts[other].cell = part.cell }
  @parts[number].cell = cell
}

pub fn Sheet.refusal(self, link: Link) -> Refusal? {
  spec fits = has_terminals(@parts, link)
  spec is_loop = leads(@wiring.links, link.to, link.from)
  claim (result is none) == (fits and not is_loop and not @wiring.links.has(link))
  claim (result == :would_loop) == (fits and is_loop)

  from = @parts.get(link.from) else return :no_such_part
  to = @parts.get(link.to) else return :no_such_part
  if not from.kind.sends() { return :from_equipment }
  if not to.kind.receives() { return :into_detector }
  match @wiring.judge(link) {
    :would_loop => :would_loop
    :already_linked => :already_linked
    :allowed => none
  }
}

pub spec fn has_terminals(all_parts: Map<Int, Part>, link: Link) -> Bool {
  from = all_parts.get(link.from) else return false
  to = all_parts.get(link.to) else return false
  from.kind.role is not :effect and to.kind.role is not :cause
}

pub spec fn has_ends(all_parts: Map<Int, Part>, check: Check) -> Bool {
  detector = all_parts.get(check.detector) else return false
  equipment = all_parts.get(check.equipment) else return false
  detector.kind is :detector and equipment.kind is :bell | :door | :fan
}

pub spec fn is_numbered_below(route: [Link], limit: Int) -> Bool {
  every link in route { link.from < limit and link.to < limit }
}

// Returns the reason, if the link is refused.
pub fn Sheet.connect(edit self, link: Link) -> Refusal? {
  spec is_loop = leads(old @wiring.links, link.to, link.from)
  claim (result is none)
    == (has_terminals(@parts, link) and not is_loop and not (old @wiring.links).has(link))
  claim if result is none {
    @wiring.links == old @wiring.links + [link]
  } else {
    identical(self, old self)
  }

  claim identical(self, Sheet { ..old self, wiring: @wiring })

  if @refusal(link) is some(refusal) { return refusal }
  _ = @wiring.add(link)
  none
}

// Just the results that came this way go stale.
pub fn Sheet.disconnect(edit self, link: Link) {
  claim identical(self, Sheet { ..old self, wiring: @wiring })
  claim every other: Link {
    @wiring.links.has(other) == (other != link and (old @wiring.links).has(other))
  }

  claim every check, seen in @log.observations {
    if is_route(seen.route, old @wiring.links, check) {
      is_route(seen.route, @wiring.links, check) == not seen.route.has(link)
    }
  }

  @wiring.remove([link])
  proof logbook.stale_just_if_cut(@log, old @wiring.links, @wiring.links)
}

spec fn Sheet.is_wired(self, check: Check) -> Bool {
  @has_role(check.detector, :cause) and @has_role(check.equipment, :effect) and any link: Link {
    can_cross(@wiring.links, link, check.detector, check.equipment)
  }
}

// Does nothing unless the detector is wired to the equipment.
pub fn Sheet.mark(edit self, check: Check, outcome: Outcome) {
  claim if (old self).is_wired(check) {
    shows(@log, @wiring.links, check, outcome)
  } else {
    identical(self, old self)
  }

  claim identical(self, Sheet { ..old self, log: @log })
    and identical(@log.repairs, old @log.repairs)
  claim every other: Check {
    other == check or @log.observations.get(other) == (old @log).observations.get(other)
  }

  // Saying it again is no step for Undo, even after a repair somewhere else.
  if @reading(check) == outcome.reading() { return }
  _ = @restore(check, Observation {
    outcome,
    route: @route(check),
    repairs_before: @log.repairs.size,
  })
}

// Enters a result with the route that it was seen on, and its place among the repairs. Returns
// false if nobody could have seen it.
pub fn Sheet.restore(edit self, check: Check, take seen: Observation) -> Bool {
  if not @has_role(check.detector, :cause) or not @has_role(check.equipment, :effect) {
    return false
  }

  if seen.route.is_empty() { return false }
  if seen.route.any(link => max(link.from, link.to) >= @next_number) { return false }
  if not @log.admits(check, seen) { return false }
  @log.record(check, seen)
  true
}

// What the same equipment did for other detectors is still evidence.
pub fn Sheet.unmark(edit self, check: Check) {
  claim identical(self, Sheet { ..old self, log: @log })
    and identical(@log.repairs, old @log.repairs)
  claim not @log.observations.has(check)
  claim every other: Check {
    other == check or @log.observations.get(other) == (old @log).observations.get(other)
  }

  @log.forget(check)
}

pub fn Sheet.has(self, subject: Subject) -> Bool {
  claim every number, _ in @parts { subject != :part(number) or result }
  claim every link in @wiring.links { subject != :link(link) or result }

  match subject {
    :part(number) => @parts.has(number)
    :link(link) => @wiring.links.has(link)
  }
}

// Does nothing unless the subject is on the drawing.
pub fn Sheet.record_repair(edit self, day: Date, subject: Subject, note: Str) {
  claim identical(self, Sheet { ..old self, log: @log })
  claim identical(@log.observations, old @log.observations)
  claim every at, repair in old @log.repairs {
    @log.repairs.get(at) is some(kept) and identical(kept, repair)
  }

  claim if @has(subject) {
    @log.repairs.size == old @log.repairs.size + 1
      and @log.repairs.last() is some(added)
      and (added.day == day and added.subject == subject and added.note == note)
      and (every number, part in @parts { added.names.get(number) == part.name })
      and every check: Check { added.touched.get(check) == @log.outcome_by(subject, check) }
  } else {
    identical(self, old self)
  }

  // It sets aside the results that came this way, and changes no other.
  claim every _, seen in @log.observations {
    is_touched(@log.repairs, seen)
      == (is_touched(old @log.repairs, seen) or (@has(subject) and subject.is_on(seen.route)))
  }

  if not @has(subject) { return }
  @log.record_repair(day, subject, note, @names())
}

fn Sheet.names(self) -> Map<Int, Text> {
  claim every number, part in @parts { result.get(number) == part.name }
  claim every number, _ in result { @parts.has(number) }

  var names = Map<Int, Text>()
  for number, part in @parts { names[number] = part.name }
  names
}

// Every result stays, and is touched just if one of the other repairs touched it.
pub fn Sheet.withdraw_repair(edit self, at: Int) {
  require 0 <= at < @log.repairs.size
  spec before = old @log
  claim identical(self, Sheet { ..old self, log: @log })
  claim @log.repairs == before.repairs[..at] + before.repairs[at + 1..]
  claim every check, _ in @log.observations { before.observations.has(check) }
  claim every check, was in before.observations {
    @log.observations.get(check) is some(now)
      and now.outcome == was.outcome
      and now.route == was.route
      and is_touched(@log.repairs, now) == any other in 0..before.repairs.size {
        other != at and is_touched_by(before.repairs, other, was)
      }
  }

  @log.withdraw(at)
}

// Starts the logbook with these repairs. Returns false if they couldn't be from this sheet.
pub fn Sheet.restore_repairs(edit self, recorded: List<Repair>) -> Bool {
  proved require @log.observations.is_empty() and @log.repairs.is_empty()

  if not recorded.all(repair => repair.fits(@next_number)) { return false }
  @log = Logbook(recorded)
  true
}

// The repairs go too.
pub fn Sheet.clear_results(edit self) {
  claim identical(self, Sheet { ..old self, log: @log })
  claim @log.observations.is_empty() and @log.repairs.is_empty()

  @log = Logbook()
}

// Whether the two differ only in their results and repairs, if at all.
pub fn Sheet.has_same_drawing(self, other: Sheet) -> Bool {
  @building == other.building
    and @parts == other.parts
    and @wiring == other.wiring
    and @next_number == other.next_number
}

pub spec fn Sheet.differs_only_in_results(self, other: Sheet) -> Bool {
  identical(
    (@building, @parts, @wiring, @next_number, @log.repairs),
    (other.building, other.parts, other.wiring, other.next_number, other.log.repairs),
  )
}

pub fn Sheet.part_at(self, cell: Cell) -> Int? {
  for number, part in @parts {
    if part.cell == cell { return number }
  }

  none
}

// The number tells apart two parts that have the same name.
pub fn Sheet.label(self, number: Int) -> Text {
  "{@parts.get(number)?.name else "Part"} ({number})"
}

pub fn Sheet.has_role(self, number: Int, role: Role) -> Bool {
  @parts.get(number) is some(part) and part.kind.role == role
}

pub fn Sheet.with_role(self, role: Role) -> List<Part> {
  @parts.values().filter(part => part.kind.role == role)
}

pub fn Sheet.route(self, check: Check) -> List<Link> {
  routes.route(@wiring.links, check.detector, check.equipment)
}

pub fn Sheet.reading(self, check: Check) -> Reading { @log.reading(@wiring.links, check) }

// Everything that a detector should operate.
pub fn Sheet.checks_for(self, detector: Int) -> List<Check> {
  claim every check: Check {
    result.has(check)
      == (check.detector == detector
        and @has_role(check.equipment, :effect)
        and leads(@wiring.links, detector, check.equipment))
  }

  claim result.all_distinct(check => check)

  reached = routes.downstream(@wiring.links, detector)
  operated = @parts.keys().filter(number => reached.has(number) and @has_role(number, :effect))
  operated.map(equipment => Check { detector, equipment })
}

pub fn Sheet.all_checks(self) -> List<Check> {
  claim every check: Check {
    result.has(check)
      == (has_ends(@parts, check) and leads(@wiring.links, check.detector, check.equipment))
  }

  claim result.all_distinct(check => check)

  detectors = @parts.keys().filter(number => @has_role(number, :cause))
  var checks = List<Check>()
  for at, detector in detectors {
    invariant checks.all_distinct(check => check)
    invariant every check: Check {
      checks.has(check)
        == (detectors[..at].has(check.detector)
          and @has_role(check.equipment, :effect)
          and leads(@wiring.links, check.detector, check.equipment))
    }

    checks += @checks_for(detector)
  }

  checks
}
