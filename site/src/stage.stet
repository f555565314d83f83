// The canvas, which is painted again whenever what it shows has changed.
import browser
import vectors { vec2 }
import ./bench
import ./breath
import ./hand
import ./keys
import ./master
import ./paint/brush
import ./paint/finale
import ./paint/tying { Tying }
import ./rules/camera { Camera }
import ./rules/grip { is_clear }
import ./rules/outline { Point }
import ./rules/recipe
import ./rules/silhouette { silhouette_of }

var size = vec2(800.0, 600.0)

live tying_camera = Camera.for_tying(silhouette_of(bench.plan.animal).points, @size)

live workpiece = Tying {
  plan: hand.draft,
  grip: hand.grip,
  chosen: hand.chosen,
  cursor: hand.cursor,
  suggestion: if bench.plan.marks.is_empty() and hand.tool == :thread and master.offered is none {
    recipe.masters(bench.plan.animal).marks[0]
  } else {
    none
  },
  last_try: breath.last_try,
  // A tip isn't true of a loop that's being dragged into another shape.
  tip: if hand.draft == bench.plan { master.offered } else { none },
}

live description = if breath.show?.piece is some(piece) {
  "A sugar {piece.plan.animal.name} on a stick, {piece.likeness()}% alike"
} else {
  "A loop of sugar over the {bench.plan.animal.name}'s silhouette"
}

// The pointer that's pressed. Any other finger is ignored until it lifts.
var pressed_id: Int? = none

// Whether the latest press is left to the page, to scroll with. The hand isn't told of it.
var is_left_to_page = false

fn place_of(event: PointerEvent) -> Point { @tying_camera.to_picture(vec2(event.x, event.y)) }

fn press(event: PointerEvent) {
  if event.button != 0 or @pressed_id is not none { return }
  @pressed_id = event.id
  @is_left_to_page =
    breath.show is not none or (event.touch and is_clear(place_of(event), bench.plan))
  if not @is_left_to_page { hand.press(place_of(event)) }
}

fn move(event: PointerEvent) {
  if breath.show is not none { return }
  is_followed = if @pressed_id is some(id) {
    id == event.id and not @is_left_to_page
  } else {
    not event.touch
  }

  if is_followed { hand.point_at(place_of(event)) }
}

fn release(event: PointerEvent) {
  if @pressed_id != event.id { return }
  @pressed_id = none
  if not @is_left_to_page {
    hand.release(place_of(event))
  } else if hand.grip is none {
    // The page didn't scroll, so this was a tap on the sky.
    hand.empty()
  }
}

fn interrupt(event: PointerEvent) {
  if @pressed_id != event.id { return }
  @pressed_id = none
  if not @is_left_to_page { hand.let_go() }
}

fn observe(canvas: HTMLCanvasElement) {
  ResizeObserver(_ => measure(canvas)).observe(canvas)

  // No style can stop just some of a canvas's touches from scrolling, and nor can a pointer event.
  canvas.on_touchmove(event => if not @is_left_to_page { event.prevent_default() }, passive: false)
}

fn measure(canvas: HTMLCanvasElement) {
  box = canvas.get_bounding_client_rect()
  @size = vec2(max(box.width, 1.0), max(box.height, 1.0))
}

pub view Stage() {
  task repaint {
    restart on @tying_camera, @workpiece, breath.show?.seconds

    await next_draw()
    canvas = document.element("canvas#stage")
    pen = brush.prepare(canvas, @size, min(window.device_pixel_ratio, 2.0)) else return
    match breath.show {
      some(show) => finale.paint(pen, @tying_camera, show)
      none => tying.paint(pen, @tying_camera, @workpiece)
    }
  }

  <canvas
    id="stage"
    role="application"
    tabindex="0"
    aria-describedby="keys"
    aria-label={@description}
    on.keydown={keys.on_loop(event)}
    on.blur={hand.hide_cursor()}
    on.pointerdown={press(event)}
    on.pointermove={move(event)}
    on.pointerup={release(event)}
    on.pointercancel={interrupt(event)}
    on.lostpointercapture={interrupt(event)}
    on.pointerleave={hand.hide_cursor()}
    on.mount={observe(element)}
  ></canvas>
  <p id="keys" class="keys">
    "Arrows walk round the loop, and Enter fixes each end. "
    "T ties, C cools, B blows and H asks for a tip."
  </p>
}
