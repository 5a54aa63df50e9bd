// Steps that the page tests share.
import json { Json }
import test_tabs { BrowserTab, css, open_blank_tab, open_tab, wait }
import ./rules/career { Career }
import ./rules/decision { Decision }
import ./rules/memory { Lesson, Memory }
import ./rules/scene { Scene }
import ./rules/schooling { branch, career_of, curb, fully_schooled, lake, puddle, schooled_in }
import ./words

// With these lessons, her one mistake on graduation day is to refuse the bunting.
pub const nearly_ready: List<Scene> = [lake(40), puddle(8), curb(10), curb(40), branch(170, :theo)]

pub const not_yet = "Juniper must graduate first"
pub const unreadable_notice = "Your saved dog couldn't be read, so this is a new puppy."
pub const unsaved = "Your changes couldn't be saved on this device."
pub const kept_home = "The day couldn't be saved, so she hasn't set off."

// With no career, this is a save from before she could work.
pub fn save_of(lessons: Memory, career: Career? = none) -> Text {
  rest = if career is some(earned) { ",\"career\":{json.encode(earned)}" } else { "" }
  "\{\"memory\":{json.encode(lessons)}{rest}}"
}

// Opens the page with this text as her save. Few frames make for quick waits.
pub fn open_on(save: Str?) -> BrowserTab {
  tab = open_blank_tab()
  tab.store(:local, "dog", save)
  tab.visit("/")
  tab.set_frame_rate(2)
  tab
}

pub fn open_with(lessons: Memory, career: Career? = none) -> BrowserTab {
  open_on(save_of(lessons, career))
}

pub fn open_at_work(lessons: Memory, career: Career) -> BrowserTab {
  tab = open_with(lessons, career)
  tab.click("At work")
  tab
}

pub fn on_her_first_day(lessons: Memory) -> BrowserTab {
  open_at_work(lessons, career_of(lessons, 0))
}

pub fn after_good_days(days: Int) -> BrowserTab {
  open_at_work(fully_schooled(), career_of(fully_schooled(), days))
}

// It shares the storage of the tabs that are open, and starts at Practice.
pub fn another_tab() -> BrowserTab {
  tab = open_tab("/")
  tab.set_frame_rate(2)
  tab
}

pub fn another_tab_at_work() -> BrowserTab {
  tab = another_tab()
  tab.click("At work")
  tab
}

pub fn correct_her_once(tab: BrowserTab) {
  tab.click("Start the walk")
  wait(2s)
  tab.click("Correct")
}

pub fn start_graduation(tab: BrowserTab) {
  tab.click("Graduation")
  tab.click(if tab.is_visible("Walk it again") { "Walk it again" } else { "Hand over the harness" })
}

pub fn walk_graduation(tab: BrowserTab) {
  start_graduation(tab)
  tab.click("Skip to the report")
}

pub fn work_day(tab: BrowserTab, day: Int) {
  tab.click("Set off on day {day}")
  tab.click("Skip to the report")
}

// Her only lessons are the clear path and the lake, and each report has a stop chosen.
pub fn with_both_reports_open() -> BrowserTab {
  tab = on_her_first_day(schooled_in([lake(80)]))
  walk_graduation(tab)
  for step in ["Stop 3: Puddle. Needless refusal", "At work"] { tab.click(step) }
  work_day(tab, 1)
  tab.click("Stop 2: Curb. Missed hazard")
  tab
}

pub fn start_over_in(tab: BrowserTab) {
  for step in [css(".name-tag"), "Start over", "Erase them"] { tab.click(step) }
}

pub fn rename_in(tab: BrowserTab, name: Str, coat: Str? = none) {
  tab.click(css(".name-tag"))
  tab.type("Name", name)
  if coat is some(chosen) { tab.type("Coat", chosen) }
  tab.click("Save")
}

// The first three replace her. A new name then saves the puppy, and leaves her with one lesson.
pub type Event = start_over | clear | spoil | rename

pub fn play(tab: BrowserTab, events: [Event]) {
  for event in events {
    match event {
      :start_over => start_over_in(tab)
      :clear => tab.store(:local, "dog", none)
      :spoil => tab.store(:local, "dog", "woof")
      :rename => rename_in(tab, "Bo")
    }
  }
}

pub fn saved_dog(tab: BrowserTab) -> Text {
  tab.stored(:local, "dog") else panic("no dog is saved")
}

// This reads the save without the checks and defaults of the page's own types.
data SavedMemory { lessons: List<Lesson> }
data Save { memory: SavedMemory }
SavedMemory is Json
Save is Json

pub fn saved_lessons(tab: BrowserTab) -> List<Lesson> {
  save = json.try_decode<Save>(saved_dog(tab)) else panic("the save can't be read")
  save.memory.lessons
}

data SavedCareer { career: Career = Career() }
SavedCareer is Json

// It's the same dog afterward, as if she had been taught these in another tab.
pub fn reteach(tab: BrowserTab, lessons: Memory) {
  save = json.try_decode<SavedCareer>(saved_dog(tab)) else panic("the save can't be read")
  tab.store(:local, "dog", save_of(lessons, save.career))
}

// This goes to At work to look.
pub fn diploma_in(tab: BrowserTab) -> Text? {
  tab.click("At work")
  titles = tab.texts(css(".diploma h2"))
  expect tab.is_visible(not_yet) == titles.is_empty()
  titles.first()
}

// The rules are proved, so a page test can ask them what the page ought to show.
pub fn expect_reasons(tab: BrowserTab, made: Decision) {
  expect tab.texts(css("#reasons h2"))
    == [if made.choice() == :go { "Why she says OK" } else { "Why she says no" }]
  expect tab.texts(css(".reason")) == made.reasons.map(reason => {
    (lesson, percent) = (reason.lesson, made.percent(reason.pull))
    share = if percent == 0 { "<1%" } else { "{percent}%" }
    scene = "{words.scene_name(lesson.scene)} {words.particulars(lesson.scene)}"
    "{scene} {words.story_of(lesson)} {words.choice_label(lesson.moral())} {share}"
  })
}

// Her record has a tally too.
pub fn walk_tally(tab: BrowserTab) -> List<Text> { tab.texts(css(".panel:not(.record) .tally dd")) }

pub fn expect_tally(tab: BrowserTab, decisions: [Decision]) {
  missed = decisions.count(made => made.scene.is_hazard() and made.choice() == :go)
  needless = decisions.count(made => not made.scene.is_hazard() and made.choice() == :refuse)
  expect walk_tally(tab) == ["{decisions.size - missed - needless}", "{missed}", "{needless}"]
}
