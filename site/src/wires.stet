// Turns courses into lines. Two links that shared a stretch of line couldn't be hatched apart, so
// each gets a track of its own on a level, and a lane of its own in a channel.
import ./courses { Course, Run }
import ./layout { Point }
import ./parts { Cell }
import ./paths { Link }
import ./sheet { Sheet }

pub data Wire { link: Link, points: List<Point> }

// Wires are this far apart, until there are too many for the room that they have.
const pitch = 13.0
const room_in_row = 22.0
const room_in_gutter = 5.0
const room_in_channel = 72.0

// Wires fan out from a terminal to their tracks over this distance.
const splay = 24.0

// A stretch up or down a channel, between the runs of the course that has this index.
data Riser { course: Int, channel: Int, from: F64, to: F64 }

pub fn lay_out(drawn: Sheet) -> List<Wire> {
  // The flattest courses go first, and so get the middle tracks.
  planned = courses.plan(drawn).sorted_by(course => (course.end.row - course.start.row).abs())
  heights = run_heights(planned)
  var risers = List<Riser>()
  for course, ys in heights {
    for i in 1..ys.size {
      risers.push(Riser {
        course,
        channel: planned[course].runs[i].from,
        from: ys[i - 1],
        to: ys[i],
      })
    }
  }

  var corners = List.filled(planned.size, List<Point>())
  for i, x in riser_positions(risers) {
    corners[risers[i].course].extend([Point { x, y: risers[i].from }, Point { x, y: risers[i].to }])
  }

  List.filled_by(planned.size, i => with_ends(planned[i], heights[i], corners[i]))
}

fn with_ends(course: Course, heights: [F64], corners: [Point]) -> Wire {
  (start, end) = (layout.outlet(course.start), layout.inlet(course.end))
  var points: List<Point> = [start, Point { x: start.x + splay, y: heights[0] }]
  points.extend(corners)
  points.extend([Point { x: end.x - splay, y: heights[heights.size - 1] }, end])
  Wire { link: course.link, points }
}

// The y of each run of each course.
fn run_heights(planned: [Course]) -> List<List<F64>> {
  var laid = List<(Run, Int)>(), tracks = List<List<(Int, Int)>>()
  for course in planned {
    tracks.push([])
    for i, run in course.runs {
      var track = 0
      while laid.any(((other, used)) => used == track and other.overlaps(run)) {
        track += lean(course, i)
      }

      laid.push((run, track))
      tracks[tracks.size - 1].push((run.level, track))
    }
  }

  tracks.map(course => course.map(((level, track)) => track_height(level, track, laid)))
}

// A run that finds its track taken moves toward the rest of its course, where it crosses less.
fn lean(course: Course, index: Int) -> Int {
  neighbor = course.runs.get(if index == 0 { 1 } else { index - 1 }) else return 1
  if neighbor.level < course.runs[index].level { -1 } else { 1 }
}

fn track_height(level: Int, track: Int, laid: [(Run, Int)]) -> F64 {
  on_level = laid.filter(((run, _)) => run.level == level)
  outermost = on_level.map(((_, used)) => used.abs()).max() else 0
  room = if level % 2 == 0 { room_in_row } else { room_in_gutter }
  middle = layout.center(Cell { column: 0, row: 0 }).y + F64(level) * layout.row_height / 2.0
  middle + F64(track) * spacing(room, outermost)
}

// The x of each riser.
fn riser_positions(risers: [Riser]) -> List<F64> {
  var lanes = List.filled(risers.size, 0), last_lanes = Map<Int, Int>()
  order = List.filled_by(risers.size, i => i).sorted_by(i => risers[i].order())
  for at, i in order {
    beside = order[..at].filter(other => risers[other].is_beside(risers[i]))
    lanes[i] = beside.map(other => lanes[other] + 1).max() else 0
    last_lanes[risers[i].channel] = max(lanes[i], last_lanes.get(risers[i].channel) else 0)
  }

  List.filled_by(
    risers.size,
    i => lane_position(risers[i].channel, lanes[i], last_lanes[risers[i].channel]),
  )
}

// From left to right, this order nests the wires that fan out from a part, or in to one.
fn Riser.order(self) -> (Bool, Int) {
  start = @from.to_int() else panic("a height on the sheet is a small number")
  if @to > @from { (true, -start) } else { (false, start) }
}

fn Riser.is_beside(self, other: Riser) -> Bool {
  @channel == other.channel
    and min(@from, @to) <= max(other.from, other.to) + pitch
    and min(other.from, other.to) <= max(@from, @to) + pitch
}

fn lane_position(channel: Int, lane: Int, last_lane: Int) -> F64 {
  middle = layout.center(Cell { column: channel, row: 0 }).x + layout.column_width / 2.0
  middle + (F64(lane) - F64(last_lane) / 2.0) * spacing(room_in_channel, last_lane)
}

fn spacing(room: F64, gaps: Int) -> F64 { min(pitch, room / F64(max(gaps, 1))) }

// The links whose lines come within `reach` of a point, with the nearest first.
pub fn near(laid: [Wire], at: Point, reach: F64) -> List<Link> {
  var gaps = laid.map(wire => (wire.distance_to(at), wire.link)).filter(((gap, _)) => gap <= reach)
  gaps.sort_with((a, b) => a.0 < b.0)
  gaps.map(((_, link)) => link)
}

fn Wire.distance_to(self, at: Point) -> F64 {
  var least = F64.infinity()
  for i in 1..@points.size {
    least = min(least, distance_to_stretch(at, @points[i - 1], @points[i]))
  }

  least
}

fn distance_to_stretch(at: Point, from: Point, to: Point) -> F64 {
  (across, down) = (to.x - from.x, to.y - from.y)
  (x, y) = (at.x - from.x, at.y - from.y)
  if from == to { return x.hypot(y) }

  // This is how much of the way along the stretch its nearest point is.
  share = ((x * across + y * down) / (across * across + down * down)).clamp(0.0, 1.0)
  (x - share * across).hypot(y - share * down)
}

// The wire as the `d` of an SVG path.
pub fn Wire.path(self) -> Text {
  "M" + @points.map(point => "{point.x.to_fixed(1)} {point.y.to_fixed(1)}").join(" L")
}
