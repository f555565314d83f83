// Reads and writes the browser's save. Its layout is written out here, and not taken from
// keepsakes.stet, so that the tests notice if the page changes it.
import json { Json }
import test_tabs { BrowserTab, wait }
import ./rules/animal { Animal }

const storage_key = "sugar-horse"

// Each animal's name, and its threads.
pub type Recipes = Map<Text, Text>

pub data SavedCorner is Json { x: Int, y: Int }
pub data SavedBest is Json { recipe: Text, likeness: Int, outline: List<SavedCorner> }

// A part that's none is left out of the save.
pub data Saved {
  latest: Text? = none,
  drafts: Recipes? = none,
  bests: Map<Text, SavedBest>? = none,
  asides: Recipes? = none,
  friends: Recipes? = none,
}

Saved is Json

pub fn only(animal: Animal, threads: Str) -> Recipes {
  Map.of([animal], it => (Text(it.name), Text(threads)))
}

// A shelf with just a horse, whose outline is a triangle.
pub fn best_horse(threads: Str, likeness: Int) -> Map<Text, SavedBest> {
  outline = [(0, 0), (90, 0), (0, 90)].map(((x, y)) => SavedCorner { x, y })
  Map.of(["horse"], name => (Text(name), SavedBest { recipe: threads, likeness, outline }))
}

// Replaces the save, as another tab would. A tab that's asleep doesn't hear of that.
pub fn store(tab: BrowserTab, save: Saved, is_heard: Bool = true) {
  store_text(tab, json.encode(save), is_heard: is_heard)
}

// This is for a save that's old or damaged.
pub fn store_text(tab: BrowserTab, text: Str, is_heard: Bool = true) {
  tab.store(:local, storage_key, text, is_heard: is_heard)
}

// Shows these threads on the horse.
pub fn put_on_loop(tab: BrowserTab, threads: Str) {
  store(tab, Saved { drafts: only(:horse, threads) })
  wait(400ms)
}

pub fn saved(tab: BrowserTab) -> Text { tab.stored(:local, storage_key) else "" }

pub fn saved_threads(tab: BrowserTab, animal: Animal) -> Text {
  save = json.decode<Saved>(tab.stored(:local, storage_key) else "\{}")
  save.drafts?.get(animal.name) else ""
}

// Whether the save has exactly these threads on its loops, and no others.
pub fn has_drafts(tab: BrowserTab, drafts: Recipes) -> Bool {
  saved(tab).contains(`"drafts":` + json.encode(drafts))
}
