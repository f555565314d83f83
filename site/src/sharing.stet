// Showing a piece to a friend, as a link that blows it again or as a picture.
import browser
import icons { Icon }
import router
import vectors { vec2 }
import widgets/toasts
import ./bench
import ./breath
import ./paint/brush
import ./paint/finale
import ./rules/animal { Animal }
import ./rules/camera { Camera }
import ./rules/plan { Plan }
import ./rules/recipe
import ./rules/show { Show }

pub fn open_link() {
  name = router.query("animal") else return
  sent = plan_from_link(name, router.query("threads") else "")

  // Otherwise a reload would take the player away from their own work.
  router.replace("?")
  plan =
    sent else return toasts.show("That link is damaged, so here's your own loop.", kind: :warning)
  bench.choose(plan.animal)
  breath.blow(plan, from: :link)
}

fn plan_from_link(name: Str, threads: Str) -> Plan? {
  recipe.parse(try Animal.from_name(name), threads)
}

action copy_link(plan: Plan) {
  skip if running

  page = window.location.origin + window.location.pathname
  if await Clipboard.write("{page}?animal={plan.animal.name}&threads={recipe.write(plan)}") {
    toasts.show("Link copied. It blows this very piece.", kind: :success)
  } else {
    toasts.show("This browser wouldn't copy the link.", kind: :error)
  }
}

action save_picture(show: Show) {
  skip if running

  var finished = copy show
  finished.skip_to_end()
  canvas = document.create_element("canvas")
  camera = Camera { size: vec2(700.0, 700.0), center: vec2(0.0, 0.0), scale: 1.0 }
  if brush.prepare(canvas, camera.size, 2.0) is some(pen) { finale.paint(pen, camera, finished) }
  if await canvas.blob("image/png") is some(picture) {
    Files.download(File([picture], "sugar-{show.plan.animal.name}.png", type: "image/png"))
  } else {
    toasts.show("This browser wouldn't make the picture.", kind: :error)
  }
}

pub view Sharing(show: Show) {
  <div class="pair">
    <button class="quiet" on.click={copy_link(show.plan)}>
      <Icon name={icons.link}/>"Copy link"
    </button>
    <button class="quiet" on.click={save_picture(show)}>
      <Icon name={icons.image_down}/>
      "Save picture"
    </button>
  </div>
}
