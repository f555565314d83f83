import test_tabs { BrowserTab }
import ./helpers { listed, open_stall }

with test_tabs

fn saved_with(drafts: Str) -> Text { "\{\"drafts\":\{{drafts}}}" }

fn has_saved(tab: BrowserTab, drafts: Str) -> Bool {
  (tab.stored(:local, "sugar-horse") else "").contains("\"drafts\":\{{drafts}}")
}

test "choosing an animal shows the threads that were saved while this tab slept, and keeps them" {
  tab = open_stall()
  drafts = `"swan":"snug.25.10"`
  tab.store(:local, "sugar-horse", saved_with(drafts), is_heard: false)
  tab.click("Swan")
  expect has_saved(tab, drafts) and listed(tab) == ["Limb 6 o'clock"]
}

test "choosing an animal keeps saved threads that this version can't read" {
  tab = open_stall()
  drafts = `"swan":"springy.25.10"`
  tab.store(:local, "sugar-horse", saved_with(drafts))
  tab.click("Swan")
  expect has_saved(tab, drafts) and listed(tab) == []
}
