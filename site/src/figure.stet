// Small drawings of an outline, for the parts of the page that aren't the canvas.
import vectors { vec2 }
import ./rules/camera { Camera }
import ./rules/outline { Point }

// A camera that fits the points into an SVG whose viewBox is "0 0 100 100".
pub fn framing(points: [Point]) -> Camera { Camera.showing(points, vec2(100.0, 100.0), 12.0) }

pub fn path_of(points: [Point], camera: Camera) -> Text {
  pixels = points.map(point => camera.to_screen(point))
  "M" + pixels.map(pixel => "{pixel.x.to_fixed(1)} {pixel.y.to_fixed(1)}").join("L") + "Z"
}
