// How to find the element that a part or a link is drawn as.
import browser
import ./repairs { Subject }

pub fn id_of(subject: Subject) -> HtmlName {
  match subject {
    :part(number) => "part-{number}"
    :link(link) => "link-{link.from}-{link.to}"
  }
}

// It neither scrolls nor shows the ring, since a pointer is already there.
pub fn focus_quietly(subject: Subject) {
  // A link is itself a button, and a part has one inside it.
  id = id_of(subject)
  if document.query_selector("#{id}[role=button], #{id} > [role=button]") is some(button) {
    button.focus(focus_visible: false, prevent_scroll: true)
  }
}
