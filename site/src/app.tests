import test_tabs { css, wait }
import vectors { vec2 }
import ./helpers {
  blow, byline, drag_beads, horse_label, likeness, listed, open_stall, open_still, paint_at,
}
import ./rules/limp
import ./save_helpers { put_on_loop }

with test_tabs

test "the page opens on a limp loop over the horse's silhouette" {
  tab = open_stall()
  expect tab.texts(css(".shelf [aria-pressed=true] .title")) == ["Horse"]
  for bead in [0, 30, 60, 90] { expect paint_at(tab, limp.points[bead]) == :amber }
  expect paint_at(tab, vec2(-170.0, -150.0)) == :silhouette
  expect paint_at(tab, vec2(100.0, -130.0)) == :night
}

test "README.md's first horse comes out as it says" {
  tab = open_stall(address: "/?animal=horse&threads=snug.12.10-snug.36.11-snug.63.20")
  wait(3s)
  expect likeness(tab) == ["56%"] and tab.count(css(".verdict .won")) == 1
  tab.click("Start from these threads")
  tab.click(css(".marks li:first-child button", text: "Slack"))
  blow(tab)
  expect byline(tab) == ["Your piece"] and horse_label(tab) == "Horse, best 57%"
  tab.click("Back to my threads")
  drag_beads(tab, 47, 58)
  expect listed(tab).size == 4
}

test "choosing the swan paints its wing where the horse has nothing" {
  tab = open_stall()
  tab.click("Swan")
  expect paint_at(tab, vec2(100.0, -130.0), animal: :swan) == :silhouette
}

test "the page fits a small phone, and a short window keeps the main button in sight" {
  tab = open_still()
  tab.click("Watch the master")
  tab.resize(1280, 580)
  button = tab.bounding_box("Back to my threads")
  expect button.y + button.height < 560.0
  tab.resize(320, 640)
  expect not tab.overflows_horizontally(css("html"))
  tab.click("Start from these threads")
  expect not tab.overflows_horizontally(css("html"))
}

test "clicking about at random breaks nothing" {
  set_time_limit(2m)
  tab = open_still()
  tab.click("Watch the master")
  tab.click("Start from these threads")
  tab.run_random_steps(60)
}

// The page after some steps, which start from two threads and two cooled stretches.
fn screen_after(steps: [Text], is_last_double: Bool) -> Text {
  tab = open_still(browser: "{steps.join(", ")} {is_last_double}")
  put_on_loop(tab, "snug.25.10-snug.55.10-chill.5.4-chill.85.4")
  for step in steps[..steps.size - 1] {
    wait(1s)
    tab.click(step)
  }

  wait(1s)
  last = steps[steps.size - 1]
  if is_last_double { tab.double_click(last) } else { tab.click(last) }
  wait(1s)
  tab.screen()
}

test "a double click does what a click does, on each button that the first click replaces" {
  set_time_limit(5m)
  steps = each(
    "Cut thread 1",
    "Warm stretch 3",
    "Start over",
    "Swan",
    "Blow",
    "Blow > Back to my threads",
    "Blow > Back to my threads > My best, 43%",
    "Watch the master",
    "Watch the master > Start from these threads",
    "Watch the master > Start from these threads > Swap with my earlier threads",
    "Watch the master > Start from these threads > Cut thread 1 > Swap with my earlier threads",
    "Watch the master > Start from these threads > Cut thread 1 > Watch the master"
      + " > Start from these threads",
  )
    .split_text(" > ")
    .list()
    .map(step => Text(step))

  expect screen_after(steps, true) == screen_after(steps, false)
}

test "on a small phone, the little picture of the animal doesn't hide the loop" {
  tab = open_stall()
  tab.resize(375, 553)
  wait(400ms)
  expect paint_at(tab, limp.points[103]) == :amber
}

test "every bead of the loop shows, in a window of any shape" {
  set_time_limit(2m)
  (width, height) = each((320, 480), (360, 560), (414, 620), (568, 300), (850, 500), (1000, 540))
  tab = open_stall()

  // This puts away the beginner's two rings, which lie on the loop.
  tab.press("c")
  tab.resize(width, height)
  wait(400ms)
  expect limp.points.count(point => paint_at(tab, point) != :amber) == 0
}
