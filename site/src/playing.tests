// Steps that the page tests share.
import json
import test_tabs { BrowserTab, open_blank_tab }
import ./rules/memory { Memory }

// Opens the page on a dog who already has these lessons. Few frames make for quick waits.
pub fn open_with(lessons: Memory) -> BrowserTab {
  tab = open_blank_tab()
  tab.store(:local, "dog", "\{\"memory\":{json.encode(lessons)}}")
  tab.visit("/")
  tab.set_frame_rate(2)
  tab
}

pub fn saved_dog(tab: BrowserTab) -> Text {
  tab.stored(:local, "dog") else panic("no dog is saved")
}
