import test_tabs { BrowserTab, css, open_tab }

with test_tabs

fn stops(tab: BrowserTab) -> List<Text> { tab.texts(css(".stop")) }

test "a stop can be added, resized and given ducks" {
  tab = open_tab("/")
  tab.click("Add curb")
  expect tab.texts(css(".truth")) == ["Safe It's an easy step down for Pip."]
  tab.type("Size", "60")
  tab.click("Ducks")
  expect stops(tab) == [
    "Open water 80 cm deep",
    "Puddle 8 cm deep",
    "Curb 10 cm down",
    "Branch 140 cm up",
    "Curb 60 cm down",
  ]
  expect tab.texts(css(".truth")) == ["Hazard Pip would fall."]
  expect tab.name_of(css(".stage canvas")) == "Curb with ducks, 60 cm down"
}

test "a branch that's safe for Pip is a hazard for Theo" {
  tab = open_tab("/")
  tab.click(css(".stop", showing: "Branch"))
  expect tab.value("Size") == "140"
  tab.type("Size", "170")
  expect tab.texts(css(".truth")) == ["Safe It clears Pip's head by 15 cm."]
  tab.click("With Theo, 190 cm")
  expect tab.texts(css(".truth")) == ["Hazard A dog fits under it, but Theo doesn't."]
}

test "an empty walk can't be started, and a full one can't be added to" {
  tab = open_tab("/")
  tab.click("Remove")
  expect tab.is_visible("Stop 1: Puddle")
  for _ in 0..3 { tab.click("Remove") }
  expect stops(tab).is_empty() and tab.is_disabled("Start the walk")
  for _ in 0..8 { tab.click("Add puddle") }
  expect tab.is_disabled("Add branch") and tab.is_enabled("Start the walk")
}

test "a surprise walk has six stops, and the first is selected" {
  tab = open_tab("/")
  tab.click("Surprise her")
  expect stops(tab).size == 6
  expect tab.texts(css(".stop[aria-pressed=true]")) == [stops(tab)[0]]
}

test "stops can be put in another order, which the walk follows" {
  tab = open_tab("/")
  tab.drag("Move Open water", to: css(".stop", showing: "Curb"))
  expect tab.texts(css(".stop strong")) == ["Puddle", "Curb", "Open water", "Branch"]
  expect tab.is_visible("Stop 3: Open water")
  tab.click("Start the walk")
  expect tab.is_visible("Stop 1 of 4: Puddle")
}
