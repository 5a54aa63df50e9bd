// Her bubble keeps clear of her partner's height label.
import json
import test_tabs { BrowserTab, css, wait }
import ./looking { choose_stop, color_now }
import ./playing { after_good_days, open_at_work, open_with }
import ./rules/career { Career }
import ./rules/decision { Decision, decide }
import ./rules/memory { Memory }
import ./rules/report { report_on }
import ./rules/scene { Partner }
import ./rules/schooling { branch, schooled_in }

with test_tabs

// Nothing else at the label's height is as white as it and her bubble, so a gap is a column with no
// white.
fn white_columns(tab: BrowserTab, heights: [Int]) -> Text {
  var columns = ""
  for along in -225..-150 by 4 {
    is_white = heights.any(up => color_now(tab, F64(along), F64(up)).b > 236)
    columns.add(if is_white { "#" } else { " " })
  }

  columns
}

fn label_rows(partner: Partner) -> List<Int> { [11, 17, 22, 32].map(rise => partner.height + rise) }

fn expect_gap_beside_label(tab: BrowserTab, partner: Partner) {
  columns = white_columns(tab, label_rows(partner))
  expect columns.starts_with("#") and columns.contains("  ") and columns.ends_with("#")
}

test "her No doesn't touch Wen's height label, on a desk or a phone" {
  set_time_limit(120s)
  tab = after_good_days(1)
  tab.resize(each(1280, 320), 800)
  tab.click("Set off on day 2")
  wait(5s)
  expect tab.name_of(css(".stage canvas")) == "Branch, 146 cm up, guiding Wen (149 cm)"
  expect_gap_beside_label(tab, :wen)
}

test "her No doesn't touch Pip's height label, on a walk or in her mind" {
  set_time_limit(120s)
  tab = open_with(schooled_in([branch(140, :pip)]))
  tab.resize(each(1280, 320), 800)
  for step in ["Remove", "Remove", "Remove", "Start the walk"] { tab.click(step) }
  wait(4s)
  expect tab.name_of(css(".stage canvas")) == "Branch, 140 cm up, guiding Pip (155 cm)"
  expect_gap_beside_label(tab, :pip)
  for step in ["Her mind", "Branch, 140 cm up, guiding Pip (155 cm). Wise refusal"] {
    tab.click(step)
  }

  wait(1500ms)
  expect_gap_beside_label(tab, :pip)
}

// No day gives her Pip or Theo, so this writes a day with one stop into her record.
fn with_one_stop(made: Decision) -> Career {
  (counts, decisions) = (json.encode(report_on([made])), json.encode([made]))
  json.decode<Career>("\{\"diploma\":\"pass\",\"days\":[{counts}],\"recent\":[{decisions}]}")
}

test "neither of her answers touches any partner's height label" {
  set_time_limit(120s)
  scene = branch(140, each(Partner.all))
  lessons = each(Memory(), schooled_in([scene]))
  tab = open_at_work(lessons, with_one_stop(decide(lessons, scene)))
  tab.click("Reopen day 1")
  choose_stop(tab, 0)

  // Her bubble either passes under the label, or stands apart from it.
  level = white_columns(tab, label_rows(scene.partner))
  (label, beyond) = level.cut(' ')
  expect not label.is_empty() and (beyond else "").starts_with(" ")
  expect white_columns(tab, [scene.partner.height + 4])[..label.size].is_blank()
}
