// The picture before the breath.
import ../rules/camera { Camera }
import ../rules/grip { Grip }
import ../rules/limp
import ../rules/plan { Plan }
import ../rules/ring { Bead }
import ./brush { Pen, look_through }
import ./marks
import ./night
import ./sugar

// `plan` includes the mark that's being drawn.
pub data Tying { plan: Plan, grip: Grip?, chosen: Size?, cursor: Bead? }

pub fn paint(pen: Pen, camera: Camera, tying: Tying) {
  night.paint(pen, camera.size, 0.0)
  look_through(pen, camera)
  night.paint_silhouette(pen, tying.plan.animal)
  sugar.paint_limp(pen, limp.points)
  marks.paint_limp(pen, tying.plan.marks)

  // A tie that's still too short isn't in the plan yet.
  if tying.grip is some(grip) and grip.is_too_short() {
    marks.paint_thread(pen, [limp.points[grip.from], limp.points[grip.to]])
  }

  if tying.chosen is some(index) { marks.paint_handles(pen, tying.plan.marks[index]) }
  if tying.cursor is some(bead) { marks.paint_cursor(pen, limp.points[bead]) }
}
