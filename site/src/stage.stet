// The canvas, which is painted again whenever what it shows has changed.
import browser
import vectors { vec2 }
import ./bench
import ./paint/scene
import ./rules/camera { Camera }
import ./rules/silhouette { silhouette_of }

var size = vec2(800.0, 600.0)

live tying_camera = Camera.for_tying(silhouette_of(bench.plan.animal).points, @size)

fn measure(canvas: HTMLCanvasElement) {
  box = canvas.get_bounding_client_rect()
  @size = vec2(max(box.width, 1.0), max(box.height, 1.0))
}

pub view Stage() {
  task repaint {
    restart on @tying_camera, bench.plan

    await next_draw()
    canvas = document.element("canvas#stage")
    pen = scene.prepare(canvas, @tying_camera, min(window.device_pixel_ratio, 2.0)) else return
    scene.paint_tying(pen, @tying_camera, bench.plan.animal)
  }

  <canvas
    id="stage"
    role="img"
    aria-label="A loop of sugar over the {bench.plan.animal.name}'s silhouette"
    on.mount={ResizeObserver(_ => measure(element)).observe(element)}
  ></canvas>
}
