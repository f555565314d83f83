// The master's tip, which is all that's painted in green.
import browser
import vectors { vec2 }
import ../rules/lie { tag_of, tag_radius }
import ../rules/limp
import ../rules/plan { Mark }
import ../rules/tip { Tip }
import ./brush { Pen, dot, stroke, trace_line, trace_loop }
import ./marks

const jade = "#4be39a"
const dark_jade = "#0b5c38"

// `scale` is the camera's. The line is never so thin that it's lost in a phone's inset.
pub fn paint_outline(pen: Pen, tip: Tip, scale: F64) {
  trace_loop(pen, tip.piece.points)
  stroke(pen, jade, max(3.0, 1.5 / scale))
}

pub fn paint_change(pen: Pen, tip: Tip) {
  match tip.change {
    :add(mark) => paint_place(pen, mark)
    :adjust(index, how) => {
      mark = tip.work.plan.marks[index]
      if how is :remove {
        cross_out(pen, mark)
      } else {
        paint_place(pen, tip.piece.plan.marks[index])
      }

      dot(pen, tag_of(mark), tag_radius + 4.0, "transparent")
      stroke_jade(pen)
    }
  }
}

// Where a mark would lie.
fn paint_place(pen: Pen, mark: Mark) {
  trace_line(pen, match mark.kind {
    :tie(pull) => marks.limp_line(mark.stretch, pull)
    :chill => mark.stretch.beads().map(bead => limp.points[bead])
  })

  stroke_jade(pen)
  for bead in mark.stretch.ends() {
    dot(pen, limp.points[bead], 5.4, dark_jade)
    dot(pen, limp.points[bead], 4.2, jade)
  }
}

fn cross_out(pen: Pen, mark: Mark) {
  pen.begin_path()
  for bead in mark.stretch.ends() {
    for arm in [vec2(7.0, 7.0), vec2(7.0, -7.0)] {
      (from, to) = (limp.points[bead] - arm, limp.points[bead] + arm)
      pen.move_to(from.x, from.y)
      pen.line_to(to.x, to.y)
    }
  }

  stroke_jade(pen)
}

// The dark edge makes it stand out on amber.
fn stroke_jade(pen: Pen) {
  stroke(pen, dark_jade, 5.4)
  stroke(pen, jade, 3.2)
}
