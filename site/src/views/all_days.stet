// Both designs on every day, since one that suits an ordinary day may not cope with a concert.
import fields
import extra/data_table
import ../rules/bells { day_length }
import ../rules/comparison { Comparison }
import ../rules/days { Day }
import ../rules/exposure { Exposure }
import ../rules/outcome { Measure, Outcome, outcome }
import ../rules/replay { Replay }
import ../study
import ./labels { amount_text }

data Line {
  day: Day,
  stale_a: Int,
  stale_b: Int,
  draft_a: Int,
  draft_b: Int,
  fan_a: Int,
  fan_b: Int,
  heat_a: Int,
  heat_b: Int,
}

Line is fields.Fields

fn whole_day(replay: Replay) -> Outcome {
  outcome(replay, Exposure(replay), study.limits, day_length)
}

fn line_for(day: Day) -> Line {
  comparison = Comparison(day, study.design_of(:a), study.design_of(:b))
  (a, b) = (whole_day(comparison.side(:a)), whole_day(comparison.side(:b)))
  Line {
    day,
    stale_a: a.amount(:stale),
    stale_b: b.amount(:stale),
    draft_a: a.amount(:draft),
    draft_b: b.amount(:draft),
    fan_a: a.amount(:fan),
    fan_b: b.amount(:fan),
    heat_a: a.amount(:heat),
    heat_b: b.amount(:heat),
  }
}

pub view AllDays() {
  live columns = [
    data_table.column("day", "Day", sortable: false),
    data_table.column("stale_a", "A: stale air a child"),
    data_table.column("stale_b", "B: stale air a child"),
    data_table.column("draft_a", "A: draft a child"),
    data_table.column("draft_b", "B: draft a child"),
    data_table.column("fan_a", "A: fan energy"),
    data_table.column("fan_b", "B: fan energy"),
    data_table.column("heat_a", "A: heat lost"),
    data_table.column("heat_b", "B: heat lost"),
  ]
  live lines = Day.all.map(day => line_for(day))
  live table = data_table.table(@lines, line => line.day.name, @columns)

  <section class="panel all-days">
    <data_table.Table table={@table} label="Both designs on every day">
      view cell(line, field) {
        match field {
          "day" => <DayButton day={line.day}/>
          "stale_a" => <Amount measure={:stale} own={line.stale_a} other={line.stale_b}/>
          "stale_b" => <Amount measure={:stale} own={line.stale_b} other={line.stale_a}/>
          "draft_a" => <Amount measure={:draft} own={line.draft_a} other={line.draft_b}/>
          "draft_b" => <Amount measure={:draft} own={line.draft_b} other={line.draft_a}/>
          "fan_a" => <Amount measure={:fan} own={line.fan_a} other={line.fan_b}/>
          "fan_b" => <Amount measure={:fan} own={line.fan_b} other={line.fan_a}/>
          "heat_a" => <Amount measure={:heat} own={line.heat_a} other={line.heat_b}/>
          "heat_b" => <Amount measure={:heat} own={line.heat_b} other={line.heat_a}/>
          else => "{@table.cell_text(line, field)}"
        }
      }
    </data_table.Table>
    <p class="muted">"The lower of each pair is in bold. Select a day to show it on the plans."</p>
  </section>
}

view Amount(measure: Measure, own: Int, other: Int) {
  <span class.lower={own < other}>{amount_text(measure, own)}</span>
}

view DayButton(day: Day) {
  <button
    class="link"
    class.chosen={day == study.day}
    aria-label="Show {day.label}"
    on.click={study.choose_day(day)}
  >
    {day.label}
  </button>
}
