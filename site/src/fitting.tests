// The page has to fit the narrowest phone.
import test_tabs { BrowserTab, css }
import ./playing { open_with }
import ./rules/memory { Memory }

with test_tabs

fn on_a_small_phone(lessons: Memory, name: Str) -> BrowserTab {
  tab = open_with(lessons)
  tab.resize(320, 640)
  tab.click("Your dog, Juniper")
  tab.type("Name", name)
  tab.click("Save")
  expect tab.is_visible("Your dog, {name}")
  tab
}

test "a name of sixteen Ws doesn't make Her mind scroll sideways" {
  tab = on_a_small_phone(Memory(), "W".repeat(16))
  tab.click("Her mind")
  expect not tab.overflows_horizontally(css("html"))
}

test "both partners' buttons lie inside their panel" {
  tab = on_a_small_phone(Memory(), "Bo")
  tab.click(each("Practice", "Her mind"))
  panel = tab.bounding_box(css(".panel:has(.segmented)"))
  for partner in ["With Pip, 155 cm", "With Theo, 190 cm"] {
    button = tab.bounding_box(partner)
    expect panel.x < button.x and button.x + button.width < panel.x + panel.width
  }
}
