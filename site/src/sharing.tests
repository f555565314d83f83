import test_tabs { css, open_tab, wait }
import ./helpers { drag_beads, ice, knots, likeness, open_stall, tie_mine }

with test_tabs

test "a copied link blows the same piece for a friend, and leaves their shelf alone" {
  tab = open_stall()
  tab.set_reduced_motion(true)
  tab.click("Swan")
  drag_beads(tab, 68, 90, animal: :swan)
  tab.click(ice)
  drag_beads(tab, 72, 76, animal: :swan)
  tab.click("Blow")
  tab.click("Copy link")
  (_, query) = tab.copied()?.cut('?') else panic("nothing was copied")
  expect query == "animal=swan&threads=snug.68.22-chill.72.4"

  friend = open_stall(address: "/?{query else ""}", browser: "friend")
  wait(3s)
  expect likeness(friend) == likeness(tab) and friend.is_visible("A friend's piece")
  expect friend.count(css(".shelf .candy")) == 0
}

test "a copied link blows the piece that's shown, and not the threads on the loop" {
  tab = open_stall()
  tab.set_reduced_motion(true)
  tab.click("Blow")
  tab.click("Back to my threads")
  tie_mine(tab)
  (button, expected) = each(("Watch the master", "81%"), ("My best, 47%", "47%"))
  tab.click(button)
  tab.click("Copy link")
  (_, query) = tab.copied()?.cut('?') else panic("nothing was copied")
  friend = open_stall(address: "/?{query else ""}", browser: "friend")
  wait(3s)
  expect likeness(friend) == [expected]
}

test "a link doesn't overwrite the player's threads, or open again at a reload" {
  tab = open_stall()
  drag_beads(tab, 25, 35)
  tab.visit("/?animal=horse&threads=snug.60.20")
  wait(3s)
  expect tab.is_visible("A friend's piece")
  tab.reload()
  wait(400ms)
  expect knots(tab) == [25, 35] and tab.is_visible("Watch the master")
}

test "a link with an unknown animal, or one tie too many, is refused" {
  five = "snug.0.9-snug.20.9-snug.40.9-snug.60.9-snug.80.9"
  tab = open_stall(address: each("/?animal=dragon", "/?animal=swan&threads={five}"))
  expect tab.is_visible("That link is damaged, so here's your own loop.")
  expect tab.is_visible("Watch the master")
}

test "the picture is a square PNG that's named for the animal" {
  tab = open_stall()
  tab.click("Blow")
  wait(3s)
  tab.click("Save picture")
  wait(1s)
  [picture] = tab.downloads() else panic("there wasn't exactly one download")
  expect picture.name == "sugar-horse.png" and picture.body[1..4] == "PNG".bytes
  expect picture.body.be32(16) == 1400 and picture.body.be32(20) == 1400
}
