// Says why a link is drawn as it is, by naming a result that she can go and check.
import ./diagnosis { Standing }
import ./logbook { Check }
import ./paths { Link }
import ./sheet { Sheet }

pub fn explain(drawn: Sheet, link: Link, standing: Standing) -> Text {
  links = drawn.wiring.links
  checks =
    diagnosis.checks_that(drawn.log, links, if standing is :suspect { :failed } else { :worked })
  crossing = checks.filter(check => drawn.route(check).has(link))
  witness = crossing.first_where(
    check => standing is not :proved or diagnosis.proved_by(links, check).has(link)
  )
  Check { detector, equipment } = witness else return "No current result has come this way."
  (cause, effect) = (drawn.label(detector), drawn.label(equipment))
  match standing {
    :suspect => "{effect} failed for {cause}, and no success has proved this link."
    :proved => "{effect} worked for {cause}, and the signal had no other route."
    :unproved => "{effect} worked for {cause}, but the signal had another route."
  }
}
