// The breath and what follows it.
import browser
import math { tau }
import vectors { vec2 }
import ../rules/camera { Camera, usual_margin }
import ../rules/outline { Point, inward_at }
import ../rules/piece { Piece }
import ../rules/show { Show }
import ../rules/silhouette { silhouette_of }
import ./brush { Pen, dot, fill, glow, look_through, stroke, stroke_dashed, trace_line, trace_loop }
import ./marks
import ./night
import ./sugar

// How much of the stick shows below the piece, and how far down it's held.
const stick_showing = 70.0
const stick_length = 620.0

// `first_camera` is the one that the player was tying under.
pub fn paint(pen: Pen, first_camera: Camera, show: Show) {
  points = show.points()
  camera = follow(first_camera, show, points)
  night.paint(pen, camera.size, show.mounting())
  look_through(pen, camera)
  pen.global_alpha = 1.0 - show.mounting()
  night.paint_silhouette(pen, show.plan.animal)
  pen.global_alpha = 1
  paint_straw(pen, show)

  pen.translate(0, stick_length)
  pen.rotate(show.sway())
  pen.translate(0, -stick_length)
  if show.piece is some(piece) { paint_stick(pen, piece.perch, show.mounting()) }
  paint_sugar(pen, show, points)
  pen.global_alpha = show.mounting()
  if show.piece is some(piece) {
    paint_eye(pen, piece.eye)
    paint_glints(pen, piece, show.seconds)
  }
}

fn follow(first_camera: Camera, show: Show, points: [Point]) -> Camera {
  silhouette = silhouette_of(show.plan.animal).points
  both = Camera.showing(points + silhouette, first_camera.size, usual_margin)
  foot = vec2(0.0, (points.map(point => point.y).max() else 0.0) + stick_showing)
  mounted = Camera.showing(points + [foot], first_camera.size, 48.0)
  first_camera.mix(both, show.bubble.tightness()).mix(mounted, show.mounting())
}

// The limp look fades as the air goes in, and the threads and the frost go once it's on its stick.
fn paint_sugar(pen: Pen, show: Show, points: [Point]) {
  sugar.paint_blown(pen, points)
  pen.global_alpha = max(1.0 - 8.0 * show.bubble.fullness(), 0.0)
  sugar.paint_limp(pen, points)
  pen.global_alpha = 1.0 - show.mounting()
  marks.paint_swelling(pen, show.bubble, points)

  pen.global_alpha = show.withdrawal() * (1.0 - show.mounting())
  trace_loop(pen, silhouette_of(show.plan.animal).points)
  stroke_dashed(pen, "#e4e0ff", 2.2)
}

fn paint_straw(pen: Pen, show: Show) {
  tip = vec2(40.0 + 1400.0 * show.withdrawal(), 10.0)
  along = vec2(0.995, 0.1)
  trace_line(pen, [tip, tip + along * 1400.0])
  stroke(pen, "#7d6230", 13.0)
  stroke(pen, "#d3b26a", 9.0)
  for puff in 0..12 {
    distance = (F64(puff) * 90.0 - show.seconds * 520.0).floor_mod(1080.0)
    glow(pen, tip + along * distance, 13.0, "255 255 240", 0.9 * (1.0 - show.withdrawal()))
  }
}

fn paint_stick(pen: Pen, perch: Point, mounting: F64) {
  tip = perch + vec2(0.0, 1200.0 * (1.0 - mounting))
  for (shift, width, color) in [
    (0.0, 11.0, "#8a6234"), (-1.0, 7.0, "#d9b679"), (-2.2, 2.0, "#f6e3b8"),
  ] {
    trace_line(pen, [tip + vec2(shift, 0.0), tip + vec2(shift, 2000.0)])
    stroke(pen, color, width)
  }
}

// A dab of dark syrup.
fn paint_eye(pen: Pen, at: Point) {
  dot(pen, at, 8.5, "rgb(120 40 0 / 0.35)")
  dot(pen, at, 6.5, "#3b1404")
  dot(pen, at + vec2(-2.0, -2.4), 2.0, "#fff7e6")
}

// The piece twinkles once for each star that it won.
fn paint_glints(pen: Pen, piece: Piece, seconds: F64) {
  for star, bead in [79, 106, 52][..piece.stars()] {
    at = piece.points[bead] + inward_at(piece.points, bead) * 9.0
    reach = 20.0 + 7.0 * (3.0 * seconds + 2.0 * F64(star)).sin()
    glow(pen, at, reach, "255 250 220", 0.7)
    trace_line(pen, List.filled_by(8, ray => {
      angle = F64(ray) * tau / 8.0
      at + vec2(angle.cos(), angle.sin()) * if ray % 2 == 0 { reach } else { 2.6 }
    }))

    fill(pen, "white")
  }
}
