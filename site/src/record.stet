// The table of her working days.
import fields
import extra/data_table
import ./report_card { Tally }
import ./rules/career { Career, reports_kept, run_for_gold }
import ./rules/workday { DayNumber, handler_on }

data Entry {
  day: Int,
  handler: Text,
  right_calls: Int,
  missed_hazards: Int,
  needless_refusals: Int,
}

Entry is fields.Fields

fn newest_first(history: Career) -> List<Entry> {
  List.filled_by(history.days.size, age => {
    day = history.days.size - age
    counts = history.days[day - 1]
    Entry {
      day,
      handler: handler_on(day).label,
      right_calls: counts.right_calls,
      missed_hazards: counts.missed_hazards,
      needless_refusals: counts.needless_refusals,
    }
  })
}

pub view Record(history: Career, is_disabled: Bool, on.reopen: DayNumber) {
  live entries = newest_first(history)
  live columns = [
    data_table.column("day", "Day", sortable: false),
    data_table.column("handler", "Handler", sortable: false),
    data_table.column("right_calls", "Right calls", sortable: false, numeric: true),
    data_table.column("missed_hazards", "Missed hazards", sortable: false, numeric: true),
    data_table.column("needless_refusals", "Needless refusals", sortable: false, numeric: true),
    data_table.actions_column("Report", width: 96),
  ]
  live days = data_table.table(@entries, entry => "{entry.day}", @columns, is_paged: false)

  <section class="panel record">
    <header>
      <h2>"Her record"</h2>
      <strong class="run">
        "Present run: {history.present_run().with_noun("good day", "good days")}"
      </strong>
    </header>
    <p>
      "A good day has no missed hazard, and at most one needless refusal. "
      if history.gold_day() is some(day) {
        "She earned her gold harness on day {day}."
      } else {
        "A run of {run_for_gold} earns a gold harness."
      }
    </p>
    <Tally counts={history.totals()}/>
    <data_table.Table
      table={@days}
      label="Her days"
      empty="She hasn't worked a day yet."
      style.max-height="26rem"
    >
      view cell(entry, field) {
        match field {
          "day" => "Day {entry.day}"
          "actions" => if history.can_reopen(entry.day) {
            <button
              class="small"
              aria-label="Reopen day {entry.day}"
              disabled={is_disabled}
              on.click={on.reopen(entry.day)}
            >
              "Reopen"
            </button>
          }
          else => "{@days.cell_text(entry, field)}"
        }
      }
    </data_table.Table>
    <small class="muted">
      "Her latest {reports_kept} days can be reopened. Older ones keep only their counts."
    </small>
  </section>
}
