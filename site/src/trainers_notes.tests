import test_tabs { css }
import ./playing { open_with }
import ./rules/schooling { lake, puddle, schooled_in }

with test_tabs

// The two puddles outvote the shallowest lake in any deeper one.
test "a dog who refuses only the shallowest lake is sent to a deeper one" {
  tab = open_with(schooled_in([puddle(11), puddle(14), lake(20)]))
  tab.click("Her mind")
  first_note = tab.texts(css(".note"))[0]
  expect first_note.starts_with("She'd walk into a lake.")
  expect first_note.contains("Open water, 40 cm deep")
}
