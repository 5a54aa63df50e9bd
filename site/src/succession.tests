// However one dog came to be there, and however she's replaced, nothing that other tabs still have
// of hers reaches the new puppy.
import json { Json }
import test_tabs { BrowserTab, css }
import ./playing {
  another_tab, another_tab_at_work, kept_home, nearly_ready, open_at_work, open_with, rename_in,
  save_of, saved_dog, start_over_in, walk_graduation, work_day,
}
import ./rules/career { Career }
import ./rules/memory { Memory }
import ./rules/schooling { career_of, lake, schooled_in }

with test_tabs

// A new name saves a puppy, and leaves her the one lesson that Undo will be looking for.
type Event = start_over | clear | spoil | rename

fn play(tab: BrowserTab, events: [Event]) {
  for event in events {
    match event {
      :start_over => start_over_in(tab)
      :clear => tab.store(:local, "dog", none)
      :spoil => tab.store(:local, "dog", "woof")
      :rename => rename_in(tab, "Bo")
    }
  }
}

data SavedCareer { career: Career = Career() }
SavedCareer is Json

// It's the same dog afterward, as if she had been taught these in another tab.
fn reteach(tab: BrowserTab, lessons: Memory) {
  save = json.try_decode<SavedCareer>(saved_dog(tab)) else panic("the save can't be read")
  tab.store(:local, "dog", save_of(lessons, save.career))
}

test "a new puppy gets no diploma, lesson or record from an earlier dog" {
  set_time_limit(120s)
  arrival: List<Event> = each([], [:clear, :rename], [:clear, :rename, :start_over])
  replacement: List<Event> = each(
    [:start_over],
    [:clear],
    [:spoil],
    [:clear, :rename],
    [:spoil, :rename],
    [:clear, :rename, :start_over],
  )
  home = open_with(Memory())
  play(home, arrival)

  // She's out on Graduation in one tab and at work in another, and a third offers an Undo.
  reteach(home, schooled_in(nearly_ready))
  (examined, working) = (another_tab(), another_tab_at_work())
  walk_graduation(examined)
  examined.click("Walk it again")
  working.click("Set off on day 1")
  reteach(home, schooled_in([lake(80)]))
  for step in ["Her mind", "Forget Open water, 80 cm deep"] { home.click(step) }
  expect home.is_visible("Undo") and working.count(css(".record, .diploma")) == 2

  play(another_tab(), replacement)
  puppy = home.stored(:local, "dog")
  expect not home.is_visible("Undo") and working.count(css(".record, .diploma")) == 0
  for tab in [examined, working] { tab.click("Skip to the report") }
  expect home.stored(:local, "dog") == puppy and home.has_text(css(".notebook h2"), "has 1 lesson")
  examined.click("At work")
  expect examined.has_text(css("main"), "must graduate first")
}

test "the warning about a day lasts just while the same dog still has that day ahead of her" {
  set_time_limit(120s)
  (events, is_begun): (List<Event>, Bool) = each(
    ([:rename], false),
    ([:rename], true),
    ([:start_over], false),
    ([:clear, :rename], false),
    ([:spoil, :rename], false),
  )
  ready = schooled_in(nearly_ready)
  tab = open_at_work(ready, career_of(ready, 0))
  tab.set_storage_full(true)
  tab.click("Set off on day 1")
  tab.set_storage_full(false)

  // Whoever she is afterward, she graduates, so that At work has a day to offer.
  actor = if each(true, false) { tab } else { another_tab() }
  play(actor, events)
  reteach(actor, ready)
  walk_graduation(actor)
  actor.click("At work")
  if is_begun { work_day(actor, 1) }
  expect tab.is_visible(if is_begun { "Set off on day 2" } else { "Set off on day 1" })
  expect tab.is_visible(kept_home) == (events == [Event.rename] and not is_begun)
}
