import ./memory { Lesson }
import ./schooling { career_of, fully_schooled, wary }

fn diploma_after(grades: List<Grade>) -> Diploma? {
  var career = Career()
  for grade in grades { career.graduate(grade, 0) }
  career.diploma
}

test diploma_after {
  []                                   => none
  [:too_wary, :unsafe]                 => none
  [:pass, :unsafe]                     => Diploma.pass
  [:pass, :honors]                     => Diploma.honors
  [:honors, :pass, :too_wary, :unsafe] => Diploma.honors
}

test "a new puppy gets no diploma from the last one's walk, and can earn her own" {
  var career = Career()
  career.graduate(:honors, 0)
  career = Career.for_puppy(1)
  career.graduate(:honors, 0)
  expect career.diploma is none
  career.graduate(:pass, 1)
  expect career.diploma == Diploma.pass
}

test "she can't work without a diploma" {
  var career = Career()
  expect not career.work(fully_schooled()) and career == Career()
}

test "the three counts are totaled apart" {
  var career = career_of(Memory(), 2)
  expect career.work(wary())
  expect career.totals() == Report { right_calls: 12, missed_hazards: 8, needless_refusals: 4 }
}

test "a schooled dog works 100 perfect days, of which the latest 20 reopen" {
  career = career_of(fully_schooled(), 100)
  expect career.totals() == Report { right_calls: 800, missed_hazards: 0, needless_refusals: 0 }
  for day in 0..=101 {
    expect (career.decisions_on(day) is not none) == (81 <= day <= 100)
  }
}

test "each day keeps the reasons that it had, whatever she learns, and is read back as it was saved" (
  lessons: [Lesson; 23],
) {
  var career = career_of(Memory(), 0), memory = Memory(), diary = List<List<Decision>>()
  for index, lesson in lessons {
    memory.teach(lesson)
    expect career.work(memory)
    diary.push(route_on(index + 1).map(stop => decide(memory, stop)))
  }

  expect json.try_decode<Career>(json.encode(career)) == career
  expect career.days == diary.map(decisions => report_on(decisions))
  for day in 4..=23 { expect career.decisions_on(day) == diary[day - 1] }
}

test "a saved record that doesn't hang together isn't read" {
  day = `{"right_calls":8,"missed_hazards":0,"needless_refusals":0}`
  expect json.try_decode<Career>(
    each(
      `{"diploma":"pass","days":[` + day + `],"recent":[]}`,
      `{"diploma":"pass","days":[` + day + `],"recent":[[]]}`,
      json.encode(career_of(Memory(), 1)).replace(`"diploma":"honors",`, ""),
    )
  ) is none
}

test "three good days in a row earn the harness, and a bad one ends only the run" {
  var career = career_of(Memory(), 0)
  for index, run in [1, 2, 0, 1, 2, 3, 0, 1, 2, 3, 4] {
    day = index + 1
    expect career.work(if day is 3 | 7 { Memory() } else { fully_schooled() })
    expect career.present_run() == run
    expect if day < 6 { career.gold_day() is none } else { career.gold_day() == 6 }
  }

  expect not Career.for_puppy(1).has_gold_harness()
}

test "a day is solo just when she had the harness as she set off, and stays so" (
  are_good: [Bool; 9],
) {
  var career = career_of(Memory(), 0), had_harness = List<Bool>()
  schooled = fully_schooled()
  for is_good_day in are_good {
    had_harness.push(career.has_gold_harness())
    expect career.is_solo(career.next_day()) == career.has_gold_harness()
    expect career.work(if is_good_day { schooled } else { Memory() })
  }

  for index, had in had_harness { expect career.is_solo(index + 1) == had }
}

test "a good day may have one needless refusal, and no other mistake" {
  (missed_hazards, needless_refusals) = (each(0..3), each(0..3))
  expect is_good(Report { right_calls: 4, missed_hazards, needless_refusals })
    == [(0, 0), (0, 1)].has((missed_hazards, needless_refusals))
}
