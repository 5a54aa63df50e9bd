// Steps that the page tests share.
import json { Json }
import test_tabs { BrowserTab, open_blank_tab }
import ./rules/memory { Lesson, Memory }
import ./rules/scene { Scene }
import ./rules/schooling { branch, curb, lake, puddle }

// With these lessons, her one mistake on graduation day is to refuse the bunting.
pub const nearly_ready: List<Scene> = [lake(40), puddle(8), curb(10), curb(40), branch(170, :theo)]

// Opens the page on a dog who already has these lessons. Few frames make for quick waits.
pub fn open_with(lessons: Memory) -> BrowserTab {
  tab = open_blank_tab()
  tab.store(:local, "dog", "\{\"memory\":{json.encode(lessons)}}")
  tab.visit("/")
  tab.set_frame_rate(2)
  tab
}

pub fn saved_dog(tab: BrowserTab) -> Text {
  tab.stored(:local, "dog") else panic("no dog is saved")
}

// This reads the save without the checks and defaults of the page's own types.
data SavedMemory { lessons: List<Lesson> }
data Save { memory: SavedMemory }
SavedMemory is Json
Save is Json

pub fn saved_lessons(tab: BrowserTab) -> List<Lesson> {
  save = json.try_decode<Save>(saved_dog(tab)) else panic("the save can't be read")
  save.memory.lessons
}
