import test_tabs { css, open_tab, wait }
import ./playing { nearly_ready, open_at_work, open_on }
import ./rules/schooling { career_of, fully_schooled, schooled_in }

with test_tabs

test "the park is drawn, with the sky above and the soil below" {
  tab = open_tab("/")
  wait(100ms)
  sky = tab.color_at(css(".stage canvas"), 600.0, 2.0)
  soil = tab.color_at(css(".stage canvas"), 30.0, 360.0)
  expect sky.b > sky.r and soil.r > soil.b
}

test "a newcomer is welcomed, and so is someone whose save can't be read" {
  tab = open_on(each(none, "woof", `{"memory":{"lessons":[]}}`))
  expect tab.has_text(css(".caption"), "This is Juniper.")
  tab.click("Start the walk")
  expect tab.count(css(".caption")) == 0
}

test "every screen fits a phone" {
  tab = open_tab("/")
  tab.resize(360, 740)
  for step in [
    "Surprise her",
    "Start the walk",
    "Her mind",
    "Graduation",
    "Hand over the harness",
    "Skip to the report",
  ] {
    tab.click(step)
    expect not tab.overflows_horizontally(css("html"))
  }
}

test "nothing that a person might do breaks the page" {
  set_time_limit(120s)
  tab = open_on(none)
  tab.click(each("Start the walk", "Her mind", "Graduation"))
  tab.run_random_steps(50)
}

test "nothing that a person might do with a working dog breaks the page" {
  set_time_limit(120s)
  tab = open_at_work(schooled_in(nearly_ready), career_of(fully_schooled(), 2))
  tab.click(each("Set off on day 3", "Reopen day 1"))
  tab.run_random_steps(50)
}
