// What's written down when a link or a part is repaired. None of it changes afterward.
import time { Date }
import ./logbook { Check, Outcome }
import ./paths { Link, touches }

// A part or a link: what a repair is of, and what she can select on the drawing.
pub type Subject = part(Int) | link(Link)

pub data Repair {
  day: Date,
  subject: Subject,
  note: Text,
  touched: Map<Check, Outcome>,
  names: Map<Int, Text>,  // What each part was called then.
}

// Whether a signal that crosses this link relies on the subject.
pub fn Subject.is_at(self, link: Link) -> Bool {
  claim if self is :part(number) { result == touches(link, number) }
  claim if self is :link(own) { result == (own == link) }

  match self {
    :part(number) => link.from == number or link.to == number
    :link(own) => own == link
  }
}

pub fn Subject.is_on(self, route: [Link]) -> Bool {
  claim if self is :part(number) {
    result == any link in route { touches(link, number) }
  }

  claim if self is :link(own) { result == route.has(own) }

  route.any(link => @is_at(link))
}

// The parts at which a signal enters it and leaves it.
pub fn Subject.ends(self) -> (Int, Int) {
  match self {
    :part(number) => (number, number)
    :link(link) => (link.from, link.to)
  }
}

// Whether it has a name for each part that it mentions, and knows of no part that's yet to come.
pub fn Repair.fits(self, next_number: Int) -> Bool {
  (start, end) = @subject.ends()
  @names.has(start)
    and @names.has(end)
    and @touched.all((check, _) => @names.has(check.detector) and @names.has(check.equipment))
    and @names.all((number, _) => number < next_number)
}

pub fn Repair.label(self, number: Int) -> Text { "{@names[number]} ({number})" }
