import test_tabs { BrowserTab, TestColor, becomes_true, css, open_blank_tab, wait }
import vectors { vec2 }
import ./rules/animal { Animal }
import ./rules/camera { Camera }
import ./rules/limp
import ./rules/outline { Point, inward_at }
import ./rules/recipe
import ./rules/ring { Bead }
import ./rules/silhouette { silhouette_of }
import ./save_helpers { put_on_loop, saved_threads }

pub const stage = css("#stage")

pub fn open_stall(address: Str = "/", browser: Str = "tab") -> BrowserTab {
  tab = open_blank_tab(browser: browser)
  tab.resize(1200, 760)
  tab.set_frame_rate(4)
  tab.visit(address)
  wait(400ms)
  tab
}

// Pieces are ready at once in this tab.
pub fn open_still(browser: Str = "tab") -> BrowserTab {
  tab = open_stall(browser: browser)
  tab.set_reduced_motion(true)
  tab
}

// Pieces are ready at once in this tab too.
pub fn open_touch_screen(width: Int, height: Int) -> BrowserTab {
  tab = open_blank_tab()
  tab.add_touch_screen()
  tab.resize(width, height)
  tab.set_frame_rate(4)
  tab.set_reduced_motion(true)
  tab.visit("/")
  wait(400ms)
  tab
}

const whole_page = css("html")

// How far down the page has been scrolled.
pub fn scrolled(tab: BrowserTab) -> F64 { -tab.bounding_box(whole_page).y }

// A still tab, with these threads on the horse.
pub fn open_with(threads: Str) -> BrowserTab {
  tab = open_still()
  put_on_loop(tab, threads)
  tab
}

// The saved marks in order, each as its two ends, such as "36 to 47".
pub fn ends(tab: BrowserTab, animal: Animal = :horse) -> List<Text> {
  plan = recipe.parse(animal, saved_threads(tab, animal)) else panic("not a plan")
  plan.marks.map(mark => "{mark.stretch.start} to {mark.stretch.end()}")
}

// Where a place in the picture is on the canvas, while the player is tying.
pub fn pixel_of(tab: BrowserTab, point: Point, animal: Animal = :horse) -> Point {
  box = tab.bounding_box(stage)
  Camera.for_tying(silhouette_of(animal).points, vec2(box.width, box.height)).to_screen(point)
}

pub type Paint = night | silhouette | amber | thread | frost

// What the canvas shows at a place in the picture.
pub fn paint_at(tab: BrowserTab, point: Point, animal: Animal = :horse) -> Paint {
  pixel = pixel_of(tab, point, animal: animal)
  paint_of(tab.color_at(stage, pixel.x, pixel.y))
}

pub fn paint_of(color: TestColor) -> Paint {
  if color.b > 200 and color.b > color.r { return :frost }
  if color.r > 180 {
    return if color.g < 90 { :thread } else { :amber }
  }

  if color.b > 90 { :silhouette } else { :night }
}

pub fn point_to(tab: BrowserTab, point: Point, animal: Animal = :horse) {
  pixel = pixel_of(tab, point, animal: animal)
  tab.point_at(stage, pixel.x, pixel.y)
}

pub fn drag(tab: BrowserTab, from: Point, to: Point, animal: Animal = :horse) {
  point_to(tab, from, animal: animal)
  tab.pointer_down()
  point_to(tab, to, animal: animal)
  tab.pointer_up()
}

pub fn drag_beads(tab: BrowserTab, from: Bead, to: Bead, animal: Animal = :horse) {
  drag(tab, limp.points[from], limp.points[to], animal: animal)
}

// How many ties are left, and then how many stretches to cool.
pub fn supplies(tab: BrowserTab) -> List<Text> { tab.texts(css(".tools small")) }

pub fn caption(tab: BrowserTab) -> Text { tab.texts(css(".caption"))[0] }

pub const ice = css(".tools .ice")

pub fn listed(tab: BrowserTab) -> List<Text> { tab.texts(css(".marks .name")) }

pub fn chosen(tab: BrowserTab) -> List<Text> { tab.texts(css(".marks .chosen .tag")) }

// Each tie's pull, in the order of the list.
pub fn pulls(tab: BrowserTab) -> List<Text> {
  tab.texts(css(".marks .segmented [aria-pressed=true]"))
}

// Three snug ties, which blow to 56%.
pub fn tie_mine(tab: BrowserTab) {
  for (from, to) in [(12, 22), (36, 47), (63, 83)] { drag_beads(tab, from, to) }
}

pub const masters_horse = "tight.36.11-snug.118.13-tight.12.10-snug.47.11-snug.63.27-slack.68.12"
  + "-slack.103.14-chill.67.7-chill.114.2"

pub const makes_it_yours = "Borrowed pieces stay off the shelf. Changing a mark makes it yours."
pub const swap_button = "Swap with my earlier threads"

// The tab has to ask for less motion, so that the master's piece is ready at once.
pub fn borrow_masters(tab: BrowserTab) {
  for button in ["Watch the master", "Start from these threads"] { tab.click(button) }
}

pub fn make_first_thread_snug(tab: BrowserTab) {
  tab.click(css(".marks li:first-child button", text: "Snug"))
}

// Blows the plan, and waits until the piece is on its stick.
pub fn blow(tab: BrowserTab, button: Str = "Blow") {
  tab.click(button)
  wait(5500ms)
}

pub fn likeness(tab: BrowserTab) -> List<Text> { tab.texts(css(".likeness strong")) }

// The beads that have a knot painted on them. This looks just outside each, where no thread runs.
pub fn knots(tab: BrowserTab) -> List<Int> {
  List.filled_by(120, bead => bead).filter(bead => {
    paint_at(tab, limp.points[bead] - inward_at(limp.points, bead) * 2.5) == :thread
  })
}

pub const thinking = "The master is thinking…"

// What the master says, which is empty unless he has been asked.
pub fn said(tab: BrowserTab) -> Text { tab.texts(css("#tip [role=status]")).join("") }

pub fn hear_out(tab: BrowserTab) -> Text {
  expect becomes_true(10s, () => said(tab) != thinking)
  wait(600ms)
  said(tab)
}

pub fn ask_for_tip(tab: BrowserTab) -> Text {
  tab.click("Ask for a tip")
  hear_out(tab)
}

// The part of the link that was just copied that comes after its question mark.
pub fn copied_query(tab: BrowserTab) -> Text {
  (_, query) = tab.copied()?.cut('?') else panic("nothing was copied")
  query else ""
}

// Opens that link in a friend's browser, and waits for the verdict.
pub fn open_copied_link(tab: BrowserTab) -> BrowserTab {
  friend = open_stall(address: "/?{copied_query(tab)}", browser: "friend")
  wait(3s)
  friend
}

// What the shelf calls the horse, such as "Horse, best 56%". With no piece it's just "Horse".
pub fn horse_label(tab: BrowserTab) -> Text { tab.name_of(css(".shelf button:first-child")) }

pub fn byline(tab: BrowserTab) -> List<Text> { tab.texts(css(".byline")) }
