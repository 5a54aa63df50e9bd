// Which days are solo, and where the trainer is on them.
import test_tabs { BrowserTab, TestColor, css, wait }
import ./looking {
  choose_stop, color_at, color_now, is_followed, is_met_at_the_finish, trainers_cap, trainers_vest,
}
import ./playing { after_good_days, open_at_work, save_of, saved_dog, walk_tally, work_day }
import ./rules/memory { Memory }
import ./rules/schooling { career_of, fully_schooled, wary }
import ./rules/workday { route_on }

with test_tabs

test "no heading says solo until the day after she earns the harness" {
  set_time_limit(120s)
  tab = after_good_days(0)
  for index, title in [
    "Day 1 with Amara",
    "Day 2 with Wen",
    "Day 3 with Otis",
    "Day 4 with Amara, solo",
  ] {
    for step in ["Set off on day {index + 1}", "Skip to the report", "Close the report"] {
      expect tab.is_visible(title) and tab.screen().contains("solo") == (index == 3)
      expect tab.is_visible(css(".celebration")) == (index == 2 and step == "Close the report")
      tab.click(step)
    }
  }

  expect not tab.has_text(css(".record"), "solo")
}

test "a bad day doesn't end her going solo" {
  tab = open_at_work(wary(), career_of(fully_schooled(), 4))
  work_day(tab, 5)
  expect tab.is_visible("Day 5 with Wen, solo") and walk_tally(tab) == ["4", "0", "4"]
  expect tab.is_visible("Present run: 0 good days")
  tab.click("Close the report")
  expect tab.is_visible("Day 6 with Otis, solo")
}

test "days that are already in her record reopen as solo if they came after the harness" {
  tab = after_good_days(10)
  before = saved_dog(tab)
  for (day, title) in [
    (3, "Day 3 with Otis"),
    (4, "Day 4 with Amara, solo"),
    (1, "Day 1 with Amara"),
  ] {
    tab.click("Reopen day {day}")
    expect tab.is_visible(title)
  }

  expect tab.texts(css(".record .tally dd")) == ["80", "0", "0"] and saved_dog(tab) == before
}

test "a tab that hasn't heard the news goes by the dog who really sets off" {
  (days_heard_of, lessons, title) =
    each((2, fully_schooled(), "Day 4 with Amara, solo"), (4, Memory(), "Day 4 with Amara"))
  tab = after_good_days(days_heard_of)
  tab.store(:local, "dog", save_of(lessons, career_of(lessons, 3)), is_heard: false)
  tab.click("Set off on day {days_heard_of + 1}")
  expect tab.is_visible(title)
}

const trainers_skin = TestColor { r: 0xe8, g: 0xb4, b: 0x8c, a: 255 }

// This looks for his vest along the whole path.
fn shows_the_trainer(tab: BrowserTab) -> Bool {
  for along in -720..720 by 10 {
    if color_now(tab, F64(along), 115.0) == trainers_vest { return true }
  }

  false
}

test "the trainer waves them off on a solo day, and on no other" {
  days = each(2, 3)
  tab = after_good_days(days)
  tab.set_reduced_motion(true)
  expect (color_at(tab, -302.0, 182.0) == trainers_skin) == (days == 3) and is_followed(tab)
  promise = if days == 3 { "meet them at the finish" } else { "be right behind them" }
  expect tab.has_text(css("main"), "You can only watch, and the trainer will {promise}.")
}

test "he follows her all through her first three days, and nowhere on her fourth" {
  set_time_limit(120s)
  day = each(1..=4)
  tab = after_good_days(day - 1)
  tab.click("Set off on day {day}")

  // These waits end as she nears each stop, waits there, and is on her way to the next.
  for _ in 0..8 {
    for pause in [1s, 4s, 4s] {
      wait(pause)
      expect is_followed(tab) == (day < 4)
    }

    wait(500ms)
  }

  wait(1s)
  expect walk_tally(tab) == ["8", "0", "0"]
  expect is_followed(tab) == (day < 4) and is_met_at_the_finish(tab) == (day == 4)
}

test "a solo day that's skipped ends with him past the banner, on a desk or a phone" {
  tab = after_good_days(3)
  tab.resize(each(1280, 320), 800)
  work_day(tab, 4)
  wait(1500ms)
  expect is_met_at_the_finish(tab) and not tab.overflows_horizontally(css("html"))
}

test "he faces them at the finish, with his hand down" {
  tab = after_good_days(3)
  work_day(tab, 4)

  // The peak of his cap shows which way he's looking.
  expect color_at(tab, 23.0, 164.0) == trainers_cap and color_now(tab, 57.0, 164.0) != trainers_cap
  expect color_now(tab, -3.0, 149.0) != trainers_skin
}

test "a reopened stop has the trainer if its walk did, and he still follows her at school" {
  set_time_limit(120s)
  tab = after_good_days(3)
  work_day(tab, 4)
  tab.reload()
  tab.set_frame_rate(2)
  for step in ["At work", "Reopen day 3"] { tab.click(step) }
  choose_stop(tab, 0)
  expect is_followed(tab) and shows_the_trainer(tab)
  tab.click("Reopen day 4")
  choose_stop(tab, 0)
  expect tab.is_visible("Day 4 with Amara, solo") and not shows_the_trainer(tab)
  for step in ["Her mind", "Practice", "Start the walk", "Graduation", "Hand over the harness"] {
    tab.click(step)
    wait(2s)
    expect is_followed(tab)
  }
}

test "a needless refusal doesn't bring him back" {
  set_time_limit(120s)
  tab = open_at_work(wary(), career_of(fully_schooled(), 4))
  tab.click("Set off on day 5")
  for _ in 0..8 {
    wait(5s)
    expect not shows_the_trainer(tab)
    wait(4500ms)
  }

  expect walk_tally(tab) == ["4", "0", "4"]
}

fn is_blocked(tab: BrowserTab) -> Bool { color_now(tab, -42.0, 80.0) == trainers_vest }

test "on a solo day he still blocks each hazard that she misses, on the walk and in its report" {
  set_time_limit(120s)
  tab = open_at_work(Memory(), career_of(fully_schooled(), 3))
  tab.click("Set off on day 4")
  for stop in route_on(4) {
    wait(5500ms)
    expect is_blocked(tab) == stop.is_hazard() and not is_followed(tab)
    wait(3500ms)
    expect not is_followed(tab)
    wait(500ms)
  }

  wait(1s)
  expect walk_tally(tab) == ["4", "4", "0"] and is_met_at_the_finish(tab)
  for position, stop in route_on(4) {
    choose_stop(tab, position)
    expect is_blocked(tab) == stop.is_hazard() and not is_followed(tab)
  }
}
