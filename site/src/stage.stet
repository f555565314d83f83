// The canvas, which is painted again whenever what it shows has changed.
import browser
import vectors { vec2 }
import ./bench
import ./breath
import ./hand
import ./keys
import ./master
import ./paint/brush
import ./paint/finale
import ./paint/tying { Tying }
import ./rules/camera { Camera }
import ./rules/grip { is_clear }
import ./rules/outline { Point }
import ./rules/recipe
import ./rules/silhouette { silhouette_of }

var size = vec2(800.0, 600.0)

live tying_camera = Camera.for_tying(silhouette_of(bench.plan.animal).points, @size)

live workpiece = Tying {
  plan: hand.draft,
  grip: hand.grip,
  chosen: hand.chosen,
  cursor: hand.cursor,
  suggestion: if bench.plan.is_bare() and hand.tool == :thread and master.offered is none {
    recipe.masters(bench.plan.animal).marks[0]
  } else {
    none
  },
  last_try: breath.last_try,
  // A tip isn't true of a loop that's being dragged into another shape.
  tip: if hand.draft == bench.plan { master.offered } else { none },
}

live description = if breath.show?.piece is some(piece) {
  "A sugar {piece.plan.animal.name} on a stick, {piece.likeness()}% alike"
} else {
  "A loop of sugar over the {bench.plan.animal.name}'s silhouette"
}

// A press's kind is settled as it begins, and any other pointer is ignored until it has ended.
type Press =
  // The hand follows it.
  | working(pointer_id: Int)
  // It can't change a mark, since it's a touch away from the loop, or the loop isn't showing.
  | clear(pointer_id: Int)
  // A second finger may still be on the canvas, and can scroll only if the first could.
  | ended(was_clear: Bool)

var press = Press.ended(was_clear: false)

live can_touch_scroll = @press is :clear(_) | :ended(true)

fn place_of(event: PointerEvent) -> Point { @tying_camera.to_picture(vec2(event.x, event.y)) }

fn begin_press(event: PointerEvent) {
  if event.button != 0 or @press is not :ended(_) { return }
  if breath.show is not none or (event.touch and is_clear(place_of(event), bench.plan)) {
    @press = :clear(event.id)
  } else {
    @press = :working(event.id)
    hand.begin_press(place_of(event))
  }
}

fn move(event: PointerEvent) {
  if breath.show is not none { return }
  is_hovering = @press is :ended(_) and not event.touch
  if is_hovering or @press == :working(event.id) { hand.point_at(place_of(event)) }
}

fn end_press(event: PointerEvent) {
  if @press == :working(event.id) {
    @press = :ended(was_clear: false)
    hand.end_press(place_of(event))
  } else if @press == :clear(event.id) {
    @press = :ended(was_clear: true)

    // If it had scrolled the page, the browser would have interrupted it.
    hand.tap_sky()
  }
}

fn interrupt(event: PointerEvent) {
  if @press == :working(event.id) {
    @press = :ended(was_clear: false)
    hand.forget_gesture()
  } else if @press == :clear(event.id) {
    @press = :ended(was_clear: true)
  }
}

fn observe(canvas: HTMLCanvasElement) {
  ResizeObserver(_ => measure(canvas)).observe(canvas)

  // No style can stop just some of a canvas's touches from scrolling, and nor can a pointer event.
  canvas.on_touchmove(event => if not @can_touch_scroll { event.prevent_default() }, passive: false)
}

fn measure(canvas: HTMLCanvasElement) {
  box = canvas.get_bounding_client_rect()
  @size = vec2(max(box.width, 1.0), max(box.height, 1.0))
}

pub view Stage() {
  task repaint {
    restart on @tying_camera, @workpiece, breath.show?.seconds

    await next_draw()
    canvas = document.element("canvas#stage")
    pen = brush.prepare(canvas, @size, min(window.device_pixel_ratio, 2.0)) else return
    match breath.show {
      some(show) => finale.paint(pen, @tying_camera, show)
      none => tying.paint(pen, @tying_camera, @workpiece)
    }
  }

  <canvas
    id="stage"
    role="application"
    tabindex="0"
    aria-describedby="keys"
    aria-label={@description}
    on.keydown={keys.on_loop(event)}
    on.blur={hand.hide_cursor()}
    on.pointerdown={begin_press(event)}
    on.pointermove={move(event)}
    on.pointerup={end_press(event)}
    on.pointercancel={interrupt(event)}
    on.lostpointercapture={interrupt(event)}
    on.pointerleave={hand.hide_cursor()}
    on.mount={observe(element)}
  ></canvas>
  <p id="keys" class="keys">
    "Arrows walk round the loop, and Enter fixes each end. "
    "T ties, C cools, B blows and H asks for a tip."
  </p>
}
