// The menu that marks the chosen detector's test as the same as another's.
import icons { Icon }
import widgets/menus
import widgets/toasts
import ./copying { Offer }
import ./job
import ./labels { PartName }
import ./wording

pub view SameAsMenu(detector: Int) {
  live offers = copying.offers(job.lines, detector)

  fn pick(offer: Offer) {
    if job.fill_in(offer) { toasts.show(wording.filled_in(offer)) }
  }

  // A disabled button would drop the focus, and leave its menu open. So the key replaces it, which
  // closes the menu and hands the focus to the checklist.
  <menus.Menu class="small end" disabled={@offers.is_empty()} key={@offers.is_empty()}>
    view label() { <Icon name={icons.copy_check}/>"Same as…" }
    for offer in @offers {
      <menus.MenuItem on.click={pick(offer)}>
        <span>
          <PartName number={offer.source}/>" · {offer.marks.size.with_noun("mark", "marks")}"
        </span>
      </menus.MenuItem>
    }
  </menus.Menu>
}
