// Puts the whole picture together.
import browser
import ../rules/animal { Animal }
import ../rules/camera { Camera }
import ../rules/limp
import ../rules/silhouette { silhouette_of }
import ./brush { Pen, dot, fill, stroke, trace_loop }
import ../rules/grip { Grip }
import ../rules/plan { Plan }
import ../rules/ring { Bead }
import ./marks
import ./night
import ./sugar

// Gives the canvas a pixel for each one on the screen, which also wipes it.
pub fn prepare(canvas: HTMLCanvasElement, camera: Camera, density: F64) -> Pen? {
  canvas.width = (camera.size.x * density).round().to_int_clamped(1, 8192)
  canvas.height = (camera.size.y * density).round().to_int_clamped(1, 8192)
  pen = try canvas.get_context("2d")
  pen.scale(density, density)
  pen.line_cap = :round
  pen.line_join = :round
  pen
}

// What there is to see before the breath. `plan` includes the mark that's being drawn.
pub data Tying { plan: Plan, grip: Grip?, cursor: Bead? }

pub fn paint_tying(pen: Pen, camera: Camera, tying: Tying) {
  night.paint(pen, camera.size, 0.0)
  look_through(pen, camera)
  paint_silhouette(pen, tying.plan.animal)
  sugar.paint_limp(pen, limp.points)
  marks.paint_limp(pen, tying.plan.marks)

  // A tie that's still too short isn't in the plan yet.
  if tying.grip is some(grip) and grip.mark() is none {
    marks.paint_thread(pen, [limp.points[grip.from], limp.points[grip.to]])
  }

  if tying.cursor is some(bead) { marks.paint_cursor(pen, limp.points[bead]) }
}

// From here on, the pen works in the picture's units.
fn look_through(pen: Pen, camera: Camera) {
  pen.translate(camera.size.x / 2.0, camera.size.y / 2.0)
  pen.scale(camera.scale, camera.scale)
  pen.translate(-camera.center.x, -camera.center.y)
}

fn paint_silhouette(pen: Pen, animal: Animal) {
  shape = silhouette_of(animal)
  trace_loop(pen, shape.points)
  fill(pen, "#45406f")
  stroke(pen, "#6f69a6", 1.5)
  dot(pen, shape.eye, 6.0, "#1d1838")
}
