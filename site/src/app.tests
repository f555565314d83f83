import test_tabs { css }
import vectors { vec2 }
import ./helpers { open_stall, paint_at }
import ./rules/limp

with test_tabs

test "the page opens on a limp loop over the horse's silhouette" {
  tab = open_stall()
  expect tab.texts(css(".shelf [aria-pressed=true] .title")) == ["Horse"]
  for bead in [0, 30, 60, 90] { expect paint_at(tab, limp.points[bead]) == :amber }
  expect paint_at(tab, vec2(-170.0, -150.0)) == :silhouette
  expect paint_at(tab, vec2(100.0, -130.0)) == :night
}

test "choosing the swan paints its wing where the horse has nothing" {
  tab = open_stall()
  tab.click("Swan")
  expect paint_at(tab, vec2(100.0, -130.0), animal: :swan) == :silhouette
}

test "the page fits a small phone, and a short window keeps the main button in sight" {
  tab = open_stall()
  tab.set_reduced_motion(true)
  tab.click("Watch the master")
  tab.resize(1280, 580)
  button = tab.bounding_box("Back to my threads")
  expect button.y + button.height < 560.0
  tab.resize(320, 640)
  expect not tab.overflows_horizontally(css("html"))
  tab.click("Start from these threads")
  expect not tab.overflows_horizontally(css("html"))
}

test "clicking about at random breaks nothing" {
  set_time_limit(2m)
  tab = open_stall()
  tab.set_reduced_motion(true)
  tab.click("Watch the master")
  tab.click("Start from these threads")
  tab.run_random_steps(60)
}
