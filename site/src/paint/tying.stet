// The picture before the breath.
import browser
import vectors { vec2 }
import ../rules/camera { Camera }
import ../rules/grip { Grip }
import ../rules/limp
import ../rules/outline { Point }
import ../rules/piece { Piece }
import ../rules/plan { Mark, Plan }
import ../rules/ring { Bead }
import ../rules/silhouette { silhouette_of }
import ../rules/sketch
import ../rules/tip { Tip }
import ./advice
import ./brush { Pen, fill, look_through, stroke, stroke_dashed, trace_loop }
import ./marks
import ./night
import ./sugar

// `plan` includes the mark that's being drawn.
pub data Tying {
  plan: Plan,
  grip: Grip?,
  chosen: Size?,
  cursor: Bead?,
  // A tie for a beginner to trace.
  suggestion: Mark?,
  last_try: Piece?,
  tip: Tip?,
}

pub fn paint(pen: Pen, camera: Camera, tying: Tying) {
  night.paint(pen, camera.size, 0.0)
  pen.save()
  look_through(pen, camera)
  paint_backdrop(pen, tying, camera.scale)
  pen.restore()
  silhouette = silhouette_of(tying.plan.animal).points
  if not camera.shows(silhouette) { paint_inset(pen, camera.size.x, silhouette, tying) }

  // The loop comes last, so that nothing hides what the player can take hold of.
  look_through(pen, camera)
  paint_loop(pen, tying)
}

// A phone shows the loop close up, so the whole animal goes in a corner.
fn paint_inset(pen: Pen, canvas_width: F64, silhouette: [Point], tying: Tying) {
  size = vec2(118.0, 100.0)
  pen.save()
  pen.translate(canvas_width - size.x - 8.0, 8.0)
  pen.begin_path()
  pen.round_rect(0, 0, size.x, size.y, 10)
  fill(pen, "#14132e")
  stroke(pen, "#45406f", 1.0)
  pen.clip()
  camera = Camera.showing(silhouette, size, 30.0)
  look_through(pen, camera)
  paint_backdrop(pen, tying, camera.scale)
  paint_loop(pen, tying)
  pen.restore()
}

fn paint_backdrop(pen: Pen, tying: Tying, scale: F64) {
  night.paint_silhouette(pen, tying.plan.animal)
  paint_guides(pen, tying)
  if tying.tip is some(tip) { advice.paint_outline(pen, tip, scale) }
}

fn paint_loop(pen: Pen, tying: Tying) {
  sugar.paint_limp(pen, limp.points)
  if tying.suggestion is some(mark) { marks.paint_suggestion(pen, mark.stretch) }
  marks.paint_limp(pen, tying.plan.marks)
  if tying.tip is some(tip) { advice.paint_change(pen, tip) }

  // A tie that's still too short isn't in the plan yet.
  if tying.grip is some(grip) and grip.is_too_short() {
    marks.paint_thread(pen, [limp.points[grip.from], limp.points[grip.to]])
  }

  marks.paint_tags(pen, tying.plan.marks, tying.chosen)
  if tying.cursor is some(bead) { marks.paint_cursor(pen, limp.points[bead]) }
}

// The last piece is shown in dashes, and only the limbs that have changed since then are sketched.
fn paint_guides(pen: Pen, tying: Tying) {
  warmth = pen.create_radial_gradient(0, 0, 90, 0, 0, 330)
  warmth.add_color_stop(0, "rgb(255 160 30 / 0.7)")
  warmth.add_color_stop(1, "rgb(255 140 30 / 0.25)")
  for limb in sketch.limbs(tying.plan.marks) {
    if tying.last_try?.plan.marks.has(limb.mark) else false { continue }
    trace_loop(pen, limb.points)
    pen.fill_style = warmth
    pen.fill()
  }

  if tying.last_try is some(piece) {
    trace_loop(pen, piece.points)
    stroke_dashed(pen, "#ffbe55", 1.8)
  }
}
