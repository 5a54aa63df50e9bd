// Her diploma, and the record of her working days.
import json { Json }
import ./decision { Decision, decide }
import ./memory { Memory }
import ./report { Grade, Report, report_on }
import ./workday { DayNumber, route_on }

pub const reports_kept = 20
pub const run_for_gold = 3

pub type Diploma = pass | honors

// This tells one dog from another, so that a walk or an Undo can tell whether it's still hers.
pub type DogId = Int

pub type Career {
  pub readonly dog_id: DogId = 0,
  pub readonly diploma: Diploma? = none,
  // Day 1 is first. A day's number is only its place here, so none can be skipped or repeated.
  pub readonly days: List<Report> = [],
  // These are the decisions of her latest days, in the same order.
  recent: List<List<Decision>> = [],
}
  claim @diploma is not none or @days.is_empty()
  claim @recent.size == min(@days.size, reports_kept)
  claim every decisions in @recent { not decisions.is_empty() }
  // Nothing that she does changes a day's counts, or its reasons while it can be reopened.
  claim every method { @days.starts_with(old @days) }
  claim every method {
    every day in 1..=(old @days).size {
      @decisions_on(day) is none or @decisions_on(day) == (old self).decisions_on(day)
    }
  }
  // Nor does anything take her diploma away, or lower it.
  claim every method {
    @dog_id == old @dog_id
      and (@diploma == old @diploma or old @diploma is none or @diploma == Diploma.honors)
  }

pub Diploma is Json

// The id was once a count of puppies, called the generation. Saves from then use that name, so it
// has to stay, and their count serves as the id.
pub Career is Json { dog_id as "generation" }

pub fn Career.new() -> Career { Career {} }

pub fn Career.for_puppy(dog_id: DogId) -> Career {
  claim result.diploma is none and result.days.is_empty() and result.dog_id == dog_id

  Career { dog_id }
}

// `walker` is the dog who set off on the walk.
pub fn Career.graduate(edit self, grade: Grade, walker: DogId) {
  claim if walker != @dog_id or grade is :too_wary | :unsafe { self == old self }
  claim if walker == @dog_id and grade == :honors { @diploma == Diploma.honors }
  claim if walker == @dog_id and grade == :pass { @diploma == ((old @diploma) else Diploma.pass) }

  if walker != @dog_id { return }
  match grade {
    :honors => @diploma = Diploma.honors
    :pass => if @diploma is none { @diploma = Diploma.pass }
    :too_wary | :unsafe => {}
  }
}

pub fn Career.next_day(self) -> DayNumber { @days.size + 1 }

// Decides the whole of her next day, and records it. Returns false if she has no diploma.
pub fn Career.work(edit self, memory: Memory) -> Bool {
  spec made = route_on((old @days).size + 1).map(stop => decide(memory, stop))
  claim result == (old @diploma is not none) and @diploma == old @diploma
  claim if result { @days == old @days + [report_on(made)] } else { self == old self }
  claim if result { @decisions_on(@days.size) == made }

  if @diploma is none { return false }
  decisions = route_on(@next_day()).map(stop => decide(memory, stop))
  @days.push(report_on(decisions))
  @recent.push(decisions)
  if @recent.size > reports_kept { _ = @recent.remove(0) }
  true
}

pub fn Career.can_reopen(self, day: Int) -> Bool {
  claim result == (1 <= day <= @days.size and day > @days.size - 20)

  @days.size - @recent.size < day <= @days.size
}

pub fn Career.decisions_on(self, day: Int) -> List<Decision>? {
  claim (result is not none) == @can_reopen(day)

  if not @can_reopen(day) { return none }
  @recent[@recent.size - 1 - (@days.size - day)]
}

pub fn Career.totals(self) -> Report {
  Report {
    right_calls: @days.sum(day => day.right_calls),
    missed_hazards: @days.sum(day => day.missed_hazards),
    needless_refusals: @days.sum(day => day.needless_refusals),
  }
}

fn is_good(day: Report) -> Bool {
  claim result == (day.missed_hazards == 0 and 0 <= day.needless_refusals <= 1)

  day.grade() is :honors | :pass
}

// How many good days she has had since her last bad one.
pub fn Career.present_run(self) -> Int {
  claim 0 <= result <= @days.size
  claim every index in @days.size - result..@days.size { is_good(@days[index]) }
  claim result == @days.size or not is_good(@days[@days.size - result - 1])

  last_bad = @days.find_last_where(day => not is_good(day)) else return @days.size
  @days.size - last_bad - 1
}

spec fn ends_three_good(days: [Report], day: Int) -> Bool {
  3 <= day <= days.size
    and is_good(days[day - 3])
    and is_good(days[day - 2])
    and is_good(days[day - 1])
}

// The day that earned her the gold harness. It's worked out from her record, so they can't
// disagree.
pub fn Career.gold_day(self) -> DayNumber? {
  claim if result is some(day) { ends_three_good(@days, day) }
  claim every day in 0..(result else (@days.size + 1)) { not ends_three_good(@days, day) }

  var in_a_row = 0
  for index, day in @days {
    invariant 0 <= in_a_row <= min(index, 2)
    invariant every earlier in index - in_a_row..index { is_good(@days[earlier]) }
    invariant in_a_row == index or not is_good(@days[index - in_a_row - 1])

    in_a_row = if is_good(day) { in_a_row + 1 } else { 0 }
    if in_a_row == run_for_gold { return index + 1 }
  }

  none
}

pub fn Career.has_gold_harness(self) -> Bool { @gold_day() is not none }

// No later days, however bad, take the harness away or earn it a second time.
pub proof fn gold_is_for_keeps(earlier: Career, later: Career) {
  require earlier.has_gold_harness(), later.days.starts_with(earlier.days)
  claim later.gold_day() == earlier.gold_day()
}

// She goes solo on every day after the one that earned the harness. That's worked out from her
// record too, so it covers days that were saved before she could.
pub fn Career.is_solo(self, day: DayNumber) -> Bool {
  claim result == any earlier in 0..day { ends_three_good(@days, earlier) }

  @gold_day() is some(earned) and earned < day
}

// A day is solo just when she had the harness as she set off, however it and any later days go.
pub proof fn solo_is_settled_as_she_sets_off(at_departure: Career, later: Career) {
  require later.days.starts_with(at_departure.days)
  claim later.is_solo(at_departure.next_day()) == at_departure.has_gold_harness()
}
