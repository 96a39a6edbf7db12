import ./buildings
import ./expected

// Every sentence that would be true of this link.
fn true_notes(drawn: Sheet, link: Link, standing: Standing) -> List<Text> {
  var notes = List<Text>()
  for check in expected.checks(drawn, if standing is :suspect { :failed } else { :worked }) {
    if not expected.ways(drawn, check).flatten().has(link) { continue }
    (cause, effect) = (drawn.label(check.detector), drawn.label(check.equipment))
    if standing is :suspect {
      notes.push("{effect} failed for {cause}, and no success has proved this link.")
    } else if expected.needed(drawn, check).has(link) {
      notes.push("{effect} worked for {cause}, and the signal had no other route.")
    } else if standing is :unproved {
      notes.push("{effect} worked for {cause}, but the signal had another route.")
    }
  }

  if notes.is_empty() { ["No current result has come this way."] } else { notes }
}

test "the result that's named for a link really is evidence for it" (seed: u32) {
  drawn = if each(false, true) { buildings.repaired(seed) } else { buildings.inspected(seed) }
  found = diagnosis.diagnose(drawn.log, drawn.wiring.links)
  for link in drawn.wiring.links {
    standing = found.standing(link)
    expect true_notes(drawn, link, standing).has(explain(drawn, link, standing))
  }
}
