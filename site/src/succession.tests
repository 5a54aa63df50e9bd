// What goes and what stays when one dog replaces another, whether that's by Start over, by cleared
// storage or by a spoiled save. If a save fails too, the test belongs in full_storage.tests.
import test_tabs { BrowserTab, css, wait }
import ./looking { is_followed, is_met_at_the_finish }
import ./playing {
  Event, after_good_days, another_tab, another_tab_at_work, correct_her_once, diploma_in, kept_home,
  nearly_ready, not_yet, on_her_first_day, open_at_work, open_on, open_with, play, rename_in,
  reteach, save_of, saved_dog, saved_lessons, start_graduation, start_over_in, walk_graduation,
  walk_tally, with_both_reports_open, work_day,
}
import ./rules/career { Career }
import ./rules/memory { Memory, puppy_school }
import ./rules/schooling { career_of, fully_schooled, lake, schooled_in, well_started }

with test_tabs

test "starting over asks first, and then takes the old report with it" {
  tab = open_with(schooled_in([lake(80)]))
  before = saved_dog(tab)
  walk_graduation(tab)
  for step in ["Your dog, Juniper", "Start over", "Keep them"] { tab.click(step) }
  expect saved_dog(tab) == before and tab.is_visible("Graduation report")
  start_over_in(tab)
  expect tab.texts(css(".name-tag")) == ["Juniper 1 lesson"]
    and not tab.is_visible("Graduation report")
}

test "starting over says all that it takes, and takes none of it without a yes" {
  tab = open_with(schooled_in([lake(80)]))
  before = saved_dog(tab)
  tab.click("Remove")
  walk_graduation(tab)
  calls = tab.texts(css(".call"))
  for step in ["Your dog, Juniper", "Start over"] { tab.click(step) }
  expect tab.is_visible(
    "She'll know only that forward means forward. Your layout, any walk and any report will go too. "
      + "So will her diploma and her working days."
  )
  tab.click("Keep them")
  expect saved_dog(tab) == before and tab.texts(css(".call")) == calls
  tab.click("Practice")
  expect tab.texts(css(".stop strong")) == ["Puddle", "Curb", "Branch"]
  tab.click("Start the walk")
  start_over_in(tab)
  expect tab.texts(css(".stop strong")) == ["Open water", "Puddle", "Curb", "Branch"]
}

test "starting over leaves her the first lesson, her name and her coat" {
  tab = open_with(schooled_in([lake(80)]))
  for step in ["Her mind", "Forget Clear path, dry and level"] { tab.click(step) }
  rename_in(tab, "Nope", coat: "Black")
  start_over_in(tab)
  expect saved_lessons(tab) == [puppy_school]
  tab.click("Your dog, Nope")
  expect tab.value("Coat") == "black"
}

test "starting over takes the diploma, once the player has said yes" {
  tab = open_with(schooled_in(nearly_ready))
  walk_graduation(tab)
  for step in ["Your dog, Juniper", "Start over", "Keep them"] { tab.click(step) }
  expect diploma_in(tab) == "Diploma"
  start_over_in(tab)
  expect diploma_in(tab) is none
}

test "starting over in either tab closes a day's report" {
  tab = on_her_first_day(Memory())
  work_day(tab, 1)
  start_over_in(if each(true, false) { tab } else { another_tab() })
  expect diploma_in(tab) is none and not tab.is_visible("Day 1 with Amara")
}

test "starting over in another tab closes a day's report, and leaves Graduation's open" {
  tab = with_both_reports_open()
  start_over_in(another_tab())
  expect tab.count(css(".call")) == 0 and tab.is_visible(not_yet)
  tab.click("Graduation")
  expect tab.is_visible("Graduation report") and walk_tally(tab) == ["5", "3", "2"]
}

test "starting over in another tab leaves the layout, and a practice walk or its report" {
  tab = open_with(schooled_in([lake(80)]))
  for step in ["Remove", "Remove", "Remove", "Start the walk"] { tab.click(step) }
  other = another_tab()
  start_over_in(other)
  wait(2s)
  expect tab.is_visible("Stop 1 of 1: Branch")
    and tab.texts(css(".name-tag")) == ["Juniper 1 lesson"]
  tab.click("Correct")
  wait(4s)
  start_over_in(other)
  expect tab.is_visible("How the walk went")
  tab.click("Lay out another")
  expect tab.texts(css(".stop strong")) == ["Branch"]
}

test "starting over erases the record in every tab, even one where she's out walking" {
  (tab, other) = (open_at_work(Memory(), career_of(Memory(), 2)), another_tab_at_work())
  tab.click("Set off on day 3")
  start_over_in(other)
  for either in [tab, other] { expect either.count(css(".record, .diploma")) == 0 }
  expect not saved_dog(tab).contains("right_calls")
}

test "a new puppy gets no diploma from a walk in another tab, even one that hasn't heard of her" {
  set_time_limit(120s)
  tab = open_with(fully_schooled())
  start_graduation(tab)
  match each("started over", "started over unheard", "cleared") {
    "started over" => start_over_in(another_tab())
    "cleared" => tab.store(:local, "dog", none, is_heard: false)
    else => tab.store(:local, "dog", save_of(Memory(), Career.for_puppy(1)), is_heard: false)
  }

  tab.click("Skip to the report")
  expect tab.is_visible("Juniper graduates with honors") and diploma_in(tab) is none
  tab.reload()
  expect diploma_in(tab) is none and tab.texts(css(".name-tag")) == ["Juniper 1 lesson"]
}

test "a puppy who comes of cleared storage doesn't get the diploma of the dog who was walking" {
  tab = open_with(fully_schooled())
  start_graduation(tab)
  correct_her_once(open_on(none))
  tab.click("Skip to the report")
  tab.reload()
  tab.click("At work")
  expect tab.texts(css(".name-tag")) == ["Juniper 2 lessons"]
  expect tab.is_visible(not_yet)
}

test "a later puppy can earn her own diploma" {
  tab = open_with(schooled_in(nearly_ready), Career.for_puppy(1))
  walk_graduation(tab)
  expect diploma_in(tab) == "Diploma"
}

test "a tab that hasn't heard of the new puppy can't send her to work" {
  tab = on_her_first_day(fully_schooled())
  puppy = save_of(Memory(), Career.for_puppy(1))
  tab.store(:local, "dog", puppy, is_heard: false)
  tab.click("Set off on day 1")
  expect tab.is_visible(not_yet) and not tab.is_visible(kept_home) and saved_dog(tab) == puppy
}

test "a day goes on after another tab starts over, and leaves the new puppy nothing" {
  tab = on_her_first_day(fully_schooled())
  tab.click("Set off on day 1")
  start_over_in(another_tab())
  puppy = saved_dog(tab)
  tab.click("Skip to the report")
  expect walk_tally(tab) == ["8", "0", "0"] and tab.count(css(".panel .primary")) == 0
  tab.click("Close the report")
  expect diploma_in(tab) is none and saved_dog(tab) == puppy
}

test "a walk stays solo when another tab starts over, and the new puppy is followed" {
  set_time_limit(120s)
  (tab, other) = (after_good_days(10), another_tab())
  tab.click("Set off on day 11")
  start_over_in(other)
  other.close()
  for _ in 0..8 {
    wait(5s)
    expect tab.is_visible("Day 11 with Wen, solo") and not is_followed(tab)
    wait(4500ms)
  }

  wait(1s)
  expect tab.is_visible("Day 11 with Wen, solo") and is_met_at_the_finish(tab)

  // She's taught at once, and earns her own diploma.
  tab.store(:local, "dog", save_of(fully_schooled(), Career.for_puppy(1)))
  walk_graduation(tab)
  for step in ["At work", "Set off on day 1"] { tab.click(step) }
  wait(5s)
  expect tab.is_visible("Day 1 with Amara") and is_followed(tab)
}

// Without the lake, she has just the lesson that a new puppy has.
fn without_the_lake() -> BrowserTab {
  tab = open_with(schooled_in([lake(80)]))
  for step in ["Her mind", "Forget Open water, 80 cm deep"] { tab.click(step) }
  expect tab.is_visible("Undo")
  tab
}

// With the lake forgotten, the second dog has just the lesson that starting over leaves her.
test "starting over ends the offer, even if it has nothing more to erase" {
  tab = open_with(each(well_started(), schooled_in([lake(80)])))
  for step in ["Her mind", "Forget Open water, 80 cm deep"] { tab.click(step) }
  for step in ["Your dog, Juniper", "Start over", "Keep them"] { tab.click(step) }
  expect tab.is_visible("Undo")
  start_over_in(tab)
  expect not tab.is_visible("Undo") and saved_lessons(tab) == [puppy_school]
}

test "starting over in another tab ends the offer of Undo" {
  tab = without_the_lake()
  start_over_in(another_tab())
  expect not tab.is_visible("Undo") and tab.is_visible("Juniper has 1 lesson")
}

test "Undo gives nothing to a new puppy that its tab hadn't heard of" {
  tab = without_the_lake()
  puppy = each(none, "woof", `{"career":{"generation":1}}`)
  tab.store(:local, "dog", puppy, is_heard: false)
  tab.click("Undo")
  expect tab.is_visible("Juniper has 1 lesson") and tab.stored(:local, "dog") == puppy
}

// However she came to be there, nothing that other tabs still have of hers reaches the new puppy.
test "a new puppy gets no diploma, lesson or record from an earlier dog" {
  set_time_limit(120s)
  arrival: List<Event> = each([], [:clear, :rename], [:clear, :rename, :start_over])
  replacement: List<Event> = each(
    [:start_over],
    [:clear],
    [:spoil],
    [:clear, :rename],
    [:spoil, :rename],
    [:clear, :rename, :start_over],
  )
  home = open_with(Memory())
  play(home, arrival)

  // She's out on Graduation in one tab and at work in another, and a third offers an Undo.
  reteach(home, schooled_in(nearly_ready))
  (examined, working) = (another_tab(), another_tab_at_work())
  walk_graduation(examined)
  examined.click("Walk it again")
  working.click("Set off on day 1")
  reteach(home, schooled_in([lake(80)]))
  for step in ["Her mind", "Forget Open water, 80 cm deep"] { home.click(step) }
  expect home.is_visible("Undo") and working.count(css(".record, .diploma")) == 2

  play(another_tab(), replacement)
  puppy = home.stored(:local, "dog")
  expect not home.is_visible("Undo") and working.count(css(".record, .diploma")) == 0
  for tab in [examined, working] { tab.click("Skip to the report") }
  expect home.stored(:local, "dog") == puppy and home.has_text(css(".notebook h2"), "has 1 lesson")
  examined.click("At work")
  expect examined.has_text(css("main"), "must graduate first")
}
