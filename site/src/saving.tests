// Two tabs change her at random while the storage fills, empties and is written over. A plain model
// says what each tab must show, what must be saved, and when there must be a warning.
import json { Json }
import random
import test_tabs { BrowserTab, css, wait }
import ./playing {
  another_tab_at_work, kept_home, nearly_ready, open_with, rename_in, save_of, start_over_in,
  unsaved, walk_graduation,
}
import ./rules/career { Career }
import ./rules/decision { decide }
import ./rules/memory { Erasure, Lesson, Memory }
import ./rules/report { report_on }
import ./rules/schooling { career_of, lake, route_scenes, schooled_in }
import ./words

with test_tabs

data Dog { name: Text = "Juniper", memory: Memory = Memory(), career: Career = Career() }
Dog is Json

type Change = teach | forget | undo | rename | start_over | graduate | set_off

data Player { tab: BrowserTab, dog: Dog, erasure: Erasure? = none, career_seen: Career = Career() }

// Makes the change on the page and to `dog`. Returns false if there's no such change to make.
fn Player.make(edit self, change: Change, new_name: Str) -> Bool {
  (tab, before) = (@tab, copy @dog)
  match change {
    :teach => {
      for step in ["Practice", "Start the walk"] { tab.click(step) }
      wait(2s)
      for step in ["Correct", "End the walk"] { tab.click(step) }
      choice = decide(@dog.memory, lake(80)).choice()
      @dog.memory.teach(Lesson { scene: lake(80), choice, feedback: :correct })
    }
    :forget => {
      newest = copy @dog.memory.lessons[0]
      @erasure = @dog.memory.forget(newest) else return false
      for step in ["Her mind", "Forget {words.describe(newest.scene)}"] { tab.click(step) }
    }
    :undo => {
      tab.click("Her mind")
      if not tab.is_visible("Undo") { return false }
      @dog.memory.undo(@erasure else panic("this tab has erased nothing"))
      tab.click("Undo")
    }
    :rename => {
      @dog.name = new_name
      rename_in(tab, new_name)
    }
    :start_over => {
      @dog = Dog { name: @dog.name }
      if before.summary() == @dog.summary() { return false }
      start_over_in(tab)
    }
    :graduate => {
      grade = report_on(route_scenes().map(scene => decide(@dog.memory, scene))).grade()
      @dog.career.graduate(grade, @dog.career.dog_id)
      if @dog == before { return false }
      walk_graduation(tab)
    }
    :set_off => {
      if not @dog.career.work(@dog.memory) { return false }
      for step in ["At work", "Set off on day {before.career.next_day()}"] { tab.click(step) }
      if tab.is_visible("Skip to the report") { tab.click("Skip to the report") }
    }
  }

  true
}

fn Dog.summary(self) -> Text {
  "{@name} {json.encode(@memory)} {json.encode(@career.diploma)} {json.encode(@career.days)}"
}

fn Player.expect_shown(edit self) {
  lessons = @dog.memory.lessons.size.with_noun("lesson", "lessons")
  expect @tab.texts(css(".name-tag")) == ["{@dog.name} {lessons}"]

  // Changing screens is slow, so this looks at her career only when that should have changed.
  if @dog.career == @career_seen { return }
  @career_seen = @dog.career
  @tab.click("At work")
  expect @tab.is_visible("Set off on day {@dog.career.next_day()}")
    == (@dog.career.diploma is not none)
}

// With no save that can be read, she's a new puppy.
fn dog_in(save: Str?) -> Dog { json.try_decode<Dog>(save else "") else Dog {} }

test "every change is saved on top of the last save, or else brings a warning" {
  set_time_limit(120s)
  var dice = random.new(each(1..=4)), is_full = false
  ready = schooled_in(nearly_ready)
  outside_saves: List<Text?> = [save_of(ready), save_of(ready, career_of(ready, 1)), none, "woof"]
  first = open_with(ready)
  tabs = [first, another_tab_at_work()]
  var players = tabs.map(tab => Player { tab, dog: Dog { memory: ready } })
  for turn in 0..40 {
    last_save = first.stored(:local, "dog")
    if dice.below(3) == 0 {
      is_full = not is_full
      first.set_storage_full(is_full)
    }

    if dice.below(6) == 0 {
      first.store(:local, "dog", outside_saves[dice.below(outside_saves.size)])
    } else {
      edit player = players[dice.below(2)]
      (change, before) = (Change.all[dice.below(Change.all.size)], copy player.dog)
      if not player.make(change, "Bo {turn}") { continue }
      if is_full and change == :set_off {
        expect player.tab.is_visible(kept_home)
        player.dog = before
      } else {
        expect player.tab.is_visible(unsaved) == is_full
      }

      if player.tab.is_visible(unsaved) { player.tab.click("Dismiss") }
      if not is_full {
        expect dog_in(first.stored(:local, "dog")).summary() == player.dog.summary()
      }
    }

    // A new save takes the place of whatever a tab couldn't save.
    save = first.stored(:local, "dog")
    for edit player in players {
      if save != last_save { player.dog = dog_in(save) }
      player.expect_shown()
    }
  }
}
