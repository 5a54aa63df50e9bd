import test_tabs { BrowserTab, css }
import ./playing { open_with }
import ./rules/schooling { lake, schooled_in }

with test_tabs

// A test can read pixels only from a canvas, so these look an element's classes up in the styles.
const page_styles: [u8] = embed "../style.css"
const own_styles: [u8] = embed "reasons.css"

fn styles() -> Text { concat([page_styles, own_styles]).utf8_lossy() }

fn between(text: Str, start: Str, end: Str) -> Text? {
  (try text.cut_text(start).1).cut_text(end).0
}

// Gives a value such as `var(--go)` or `white` as six hex digits.
fn hex_of(value: Str) -> Text {
  if between(value, "var(", ")") is some(name) {
    return hex_of(between(styles(), "{name}: ", ";") else panic("{name} isn't set"))
  }

  if value == "white" { "ffffff" } else { value.strip_prefix("#") else panic("{value} isn't hex") }
}

// The fill and then the ink, as far as the element's classes set them.
fn colors_of(tab: BrowserTab, target: Str) -> List<Text> {
  var colors = List<Text>()
  for class in (tab.attribute(target, "class") else panic("it has no class")).words() {
    rule = between(styles(), ".{class} \{", "}") else continue
    colors += [" background: ", " color: "].filter_map(key => between(rule, key, ";").map(hex_of))
  }

  expect not colors.is_empty()
  colors
}

test "a lesson's No isn't in the red of a missed hazard" {
  tab = open_with(schooled_in([lake(80)]))
  tab.click("Her mind")
  missed = colors_of(tab, css(".legend .tag", text: "Missed hazard"))
  expect not colors_of(tab, css(".reason .tag", text: "No")).any(color => missed.has(color))
}
