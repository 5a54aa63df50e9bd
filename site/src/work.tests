import test_tabs { BrowserTab, css, open_tab, wait }
import ./playing { nearly_ready, open_with, save_of, saved_dog, start_over_in, walk_graduation }
import ./rules/career { Career }
import ./rules/memory { Memory }
import ./rules/quirks { practice_scenes }
import ./rules/schooling { branch, curb, schooled_in }

with test_tabs

const not_yet = "Juniper must graduate first"

fn another_tab() -> BrowserTab {
  tab = open_tab("/")
  tab.set_frame_rate(2)
  tab.click("At work")
  tab
}

fn diploma_in(tab: BrowserTab) -> Text? {
  tab.click("At work")
  titles = tab.texts(css(".diploma h2"))
  expect tab.is_visible(not_yet) == titles.is_empty()
  titles.first()
}

test "without a diploma she must graduate first, however much she knows" {
  tab = if each(true, false) { open_tab("/") } else { open_with(schooled_in(practice_scenes())) }
  expect diploma_in(tab) is none and tab.count(css(".unreadable")) == 0
  expect tab.count(css(".panel button")) == 0
}

test "the diploma comes at the end of Graduation, and outlasts a reload" {
  set_time_limit(120s)
  tab = open_with(schooled_in(practice_scenes()))
  for step in ["Graduation", "Hand over the harness"] { tab.click(step) }
  expect tab.is_disabled("At work")
  tab.reload()
  tab.set_frame_rate(1)
  expect diploma_in(tab) is none
  for step in ["Graduation", "Hand over the harness"] { tab.click(step) }
  if each(true, false) { tab.click("Skip to the report") } else { wait(100s) }
  tab.reload()
  expect diploma_in(tab) == "Diploma with honors"
}

test "a pass rises to honors, and no later walk lowers it" {
  tab = open_with(schooled_in(nearly_ready + [branch(220, :theo)]))
  high_branch = "Forget Branch, 220 cm up, guiding Theo (190 cm)"
  for (change, verdict, diploma) in [
    (high_branch, "Juniper graduates", "Diploma"),
    ("Undo", "Juniper graduates with honors", "Diploma with honors"),
    (high_branch, "Juniper graduates", "Diploma with honors"),
    ("Forget Curb, 40 cm down", "Not this time", "Diploma with honors"),
  ] {
    for step in ["Her mind", change] { tab.click(step) }
    walk_graduation(tab)
    expect tab.is_visible(verdict) and diploma_in(tab) == diploma
  }
}

test "a walk that she fails earns nothing" {
  tab = open_with(schooled_in(nearly_ready.filter(scene => scene != curb(10))))
  walk_graduation(tab)
  expect tab.is_visible("Safe, but very late") and diploma_in(tab) is none
}

test "starting over takes the diploma, once the player has said yes" {
  tab = open_with(schooled_in(nearly_ready))
  walk_graduation(tab)
  for step in ["Your dog, Juniper", "Start over", "Keep them"] { tab.click(step) }
  expect diploma_in(tab) == "Diploma"
  start_over_in(tab)
  expect diploma_in(tab) is none
}

test "a new puppy gets no diploma from a walk in another tab, even one that hasn't heard of her" {
  set_time_limit(120s)
  tab = open_with(schooled_in(practice_scenes()))
  for step in ["Graduation", "Hand over the harness"] { tab.click(step) }
  match each("started over", "started over unheard", "cleared") {
    "started over" => start_over_in(another_tab())
    "cleared" => tab.store(:local, "dog", none, is_heard: false)
    else => tab.store(:local, "dog", save_of(Memory(), Career().for_next_puppy()), is_heard: false)
  }

  tab.click("Skip to the report")
  expect tab.is_visible("Juniper graduates with honors") and diploma_in(tab) is none
  tab.reload()
  expect diploma_in(tab) is none and tab.texts(css(".name-tag")) == ["Juniper 1 lesson"]
}

test "a later puppy can earn her own diploma" {
  tab = open_with(schooled_in(nearly_ready), Career().for_next_puppy())
  walk_graduation(tab)
  expect diploma_in(tab) == "Diploma"
}
