// The threads and the frost.
import browser
import ../rules/bubble { Bubble }
import ../rules/lie { along_thread, rim_radius, ring_radius, tag_of, tag_radius }
import ../rules/limp
import ../rules/outline { Point }
import ../rules/plan { Mark, Pull }
import ../rules/ring { Stretch }
import ./brush { Pen, dot, stroke, stroke_dashed, trace_line }

const red = "#d92b2b"
const dark_red = "#6e0f14"
const ice = "#bfe9ff"

// The white ring round the chosen mark's tag is this thick.
const ring_width = 2.5

pub fn paint_limp(pen: Pen, marks: [Mark]) {
  for mark in marks {
    if mark.is_chill() {
      paint_frost(pen, mark.stretch.beads().map(bead => limp.points[bead]))
    }
  }

  for mark in marks {
    if mark.kind is :tie(pull) { paint_limp_thread(pen, mark.stretch, pull) }
  }
}

fn paint_limp_thread(pen: Pen, stretch: Stretch, pull: Pull) {
  paint_thread(pen, limp_line(stretch, pull))
}

pub fn limp_line(stretch: Stretch, pull: Pull) -> List<Point> {
  List.filled_by(17, step => along_thread(stretch, pull, F64(step) / 16.0))
}

pub fn paint_suggestion(pen: Pen, stretch: Stretch) {
  trace_line(pen, limp_line(stretch, :snug)[2..15])
  stroke_dashed(pen, "#7a3c08", 2.5)
  for bead in stretch.ends() {
    dot(pen, limp.points[bead], 10.0, "transparent")
    stroke(pen, "#7a3c08", 5.5)
    stroke(pen, "white", 3.5)
  }
}

pub fn paint_swelling(pen: Pen, bubble: Bubble, points: [Point]) {
  for chill in bubble.anatomy.chills { paint_frost(pen, chill.beads().map(bead => points[bead])) }
  for tie in bubble.anatomy.ties {
    thread = tie.at(bubble.tightness())
    paint_thread(pen, hanging(points[thread.from], points[thread.to], thread.length))
  }
}

// A thread is straight when it's taut, and otherwise it sags by about what it has to spare.
fn hanging(from: Point, to: Point, length: F64) -> List<Point> {
  gap = (to - from).length()
  sag = (to - from).perpendicular().normalize_or_zero()
    * (0.375 * gap * max(length - gap, 0.0)).sqrt()
  List.filled_by(17, step => {
    share = F64(step) / 16.0
    from.mix(to, share) + sag * (4.0 * share * (1.0 - share))
  })
}

pub fn paint_thread(pen: Pen, line: [Point]) {
  trace_line(pen, line)
  stroke(pen, dark_red, 4.4)
  stroke(pen, red, 3.0)
  paint_knot(pen, line[0])
  paint_knot(pen, line[line.size - 1])
}

fn paint_knot(pen: Pen, at: Point) {
  dot(pen, at, 5.4, dark_red)
  dot(pen, at, 4.4, red)
}

fn paint_frost(pen: Pen, line: [Point]) {
  trace_line(pen, line)
  stroke(pen, "rgb(150 215 255 / 0.28)", 22.0)
  stroke(pen, "#5fa9dc", 14.0)
  stroke(pen, ice, 11.0)
  for point in line { dot(pen, point, 1.4, "#f0faff") }
}

// A press goes by this order, with the chosen mark's tag on top, so nothing else paints a tag.
pub fn paint_tags(pen: Pen, marks: [Mark], chosen: Size?) {
  for index, mark in marks { paint_tag(pen, mark, index + 1) }
  if chosen is some(index) {
    paint_tag(pen, marks[index], index + 1)
    paint_handles(pen, marks[index])
  }
}

fn paint_tag(pen: Pen, mark: Mark, number: Int) {
  at = tag_of(mark)
  (face, ink) = if mark.is_tie() { (red, "white") } else { (ice, "#12304a") }
  dot(pen, at, rim_radius, if mark.is_tie() { dark_red } else { "#5fa9dc" })
  dot(pen, at, tag_radius, face)
  pen.font = "bold 12px system-ui, sans-serif"
  pen.text_align = :center
  pen.fill_style = ink
  pen.fill_text("{number}", at.x, at.y + 4.2)
}

// Shows the three places where the chosen mark can be dragged.
fn paint_handles(pen: Pen, mark: Mark) {
  // A stroke lies half outside its path, and the ring has to end where a press on it does.
  dot(pen, tag_of(mark), ring_radius - ring_width / 2.0, "transparent")
  stroke(pen, "white", ring_width)
  for bead in mark.stretch.ends() {
    dot(pen, limp.points[bead], 7.0, "white")
    stroke(pen, if mark.is_tie() { red } else { "#2f7fb8" }, 3.0)
  }
}

// A ring round the bead that the next press would take.
pub fn paint_cursor(pen: Pen, at: Point) {
  dot(pen, at, 9.0, "transparent")
  stroke(pen, "white", 2.0)
}
