// Every test in which a save fails for want of room is here, whatever else happens in it, apart
// from the random one in saving.tests.
import test_tabs { BrowserTab, css, wait }
import ./playing {
  Event, another_tab, another_tab_at_work, correct_her_once, diploma_in, kept_home, nearly_ready,
  on_her_first_day, open_on, open_with, play, rename_in, reteach, saved_dog, saved_lessons,
  start_over_in, unreadable_notice, unsaved, walk_graduation, work_day,
}
import ./rules/memory { Memory }
import ./rules/schooling { fully_schooled, lake, schooled_in }

with test_tabs

fn answer_next_stop(tab: BrowserTab, reply: Str) {
  wait(5s)
  tab.click(reply)
}

// The lake's lesson is saved, the puddle's isn't, and the storage is still full.
fn after_a_failed_lesson() -> BrowserTab {
  tab = open_on(none)
  correct_her_once(tab)
  tab.set_storage_full(true)
  answer_next_stop(tab, "Correct")
  expect tab.is_visible(unsaved)
  tab.click("Dismiss")
  expect not tab.is_visible(unsaved)
  tab
}

test "once there's room, her later lessons are saved, on top of what another tab has saved" {
  set_time_limit(120s)
  (is_renamed, tag, kinds) = each(
    (true, "Bo 4 lessons", "branch curb water path"),
    (false, "Juniper 5 lessons", "branch curb puddle water path"),
  )
  tab = after_a_failed_lesson()
  tab.set_storage_full(false)
  if is_renamed { rename_in(another_tab(), "Bo") }
  for reply in ["Praise", "Correct"] { answer_next_stop(tab, reply) }
  expect tab.texts(css(".name-tag")) == [tag] and not tab.is_visible(unsaved)
  tab.reload()
  expect tab.texts(css(".name-tag")) == [tag]
  expect saved_lessons(tab).map(lesson => lesson.scene.kind.name).join(" ") == kinds
}

test "a second lesson that can't be saved brings back a warning that was dismissed" {
  tab = after_a_failed_lesson()
  answer_next_stop(tab, "Praise")
  expect tab.is_visible(unsaved)
}

test "the notice stays while there's no room to save the new puppy" {
  tab = open_on("woof")
  tab.set_storage_full(true)
  correct_her_once(tab)
  expect tab.is_visible(unreadable_notice) and saved_dog(tab) == "woof"
}

test "starting over erases even a lesson that there was no room to save" {
  tab = open_on(none)
  tab.set_storage_full(true)
  correct_her_once(tab)
  tab.click("Her mind")
  expect tab.is_visible("Juniper has 2 lessons")
  walk_graduation(tab)
  tab.click("Her mind")
  expect tab.is_visible("Juniper has 2 lessons")
  start_over_in(tab)
  expect tab.is_visible("Juniper has 1 lesson")
}

test "she doesn't set off on a day that can't be saved" {
  tab = on_her_first_day(Memory())
  before = saved_dog(tab)
  tab.set_storage_full(true)
  for _ in 0..2 { tab.click("Set off on day 1") }
  expect tab.is_visible(kept_home) and saved_dog(tab) == before
  tab.set_storage_full(false)
  work_day(tab, 1)
  expect tab.is_visible("Day 1 with Amara") and not tab.is_visible(kept_home)
  expect another_tab_at_work().is_visible("Set off on day 2")
}

test "a diploma that there was no room for is saved along with her first day" {
  tab = open_with(fully_schooled())
  tab.set_storage_full(true)
  walk_graduation(tab)
  expect tab.is_visible(unsaved) and diploma_in(tab) == "Diploma with honors"
  tab.click("Set off on day 1")
  expect tab.is_visible(kept_home) and tab.is_visible(unsaved) and not tab.is_visible("Pause")
  tab.set_storage_full(false)
  tab.click("Set off on day 1")
  expect not tab.is_visible(kept_home) and not tab.is_visible(unsaved) and tab.is_visible("Pause")
  tab.reload()
  expect diploma_in(tab) == "Diploma with honors" and tab.is_visible("Set off on day 2")
}

// She was kept home from day 1, and there's room again.
fn after_being_kept_home() -> BrowserTab {
  tab = on_her_first_day(schooled_in(nearly_ready))
  tab.set_storage_full(true)
  tab.click("Set off on day 1")
  expect tab.is_visible(kept_home) and tab.is_visible("Set off on day 1")
  tab.set_storage_full(false)
  tab
}

test "the warning about a day goes when another tab begins that day" {
  tab = after_being_kept_home()
  another_tab_at_work().click("Set off on day 1")
  expect not tab.has_text(css("body"), "couldn't be saved")
  work_day(tab, 2)
  expect tab.is_visible("Day 2 with Wen") and tab.count(css(".call")) == 8
}

test "the warning about a day lasts just while the same dog still has that day ahead of her" {
  set_time_limit(120s)
  (events, is_begun): (List<Event>, Bool) = each(
    ([:rename], false),
    ([:rename], true),
    ([:start_over], false),
    ([:clear, :rename], false),
    ([:spoil, :rename], false),
  )
  ready = schooled_in(nearly_ready)
  tab = on_her_first_day(ready)
  tab.set_storage_full(true)
  tab.click("Set off on day 1")
  tab.set_storage_full(false)

  // Whoever she is afterward, she graduates, so that At work has a day to offer.
  actor = if each(true, false) { tab } else { another_tab() }
  play(actor, events)
  reteach(actor, ready)
  walk_graduation(actor)
  actor.click("At work")
  if is_begun { work_day(actor, 1) }
  expect tab.is_visible(if is_begun { "Set off on day 2" } else { "Set off on day 1" })
  expect tab.is_visible(kept_home) == (events == [Event.rename] and not is_begun)
}

// Any harm would reach the storage only with her next save.
test "a day that can't be saved costs her no lesson, then or at her next save" {
  lessons = schooled_in([lake(80)])
  tab = on_her_first_day(lessons)
  tab.set_storage_full(true)
  tab.click("Set off on day 1")
  expect tab.is_visible(kept_home) and tab.texts(css(".name-tag")) == ["Juniper 2 lessons"]
  tab.set_storage_full(false)
  rename_in(tab, "Bo")
  tab.reload()
  tab.click("At work")
  expect tab.texts(css(".name-tag")) == ["Bo 2 lessons"] and saved_lessons(tab) == lessons.lessons
  expect tab.is_enabled("Set off on day 1")
}
