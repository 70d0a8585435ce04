// The followed class's day, lesson by lesson.
import fields
import extra/data_table
import ../focus
import ../playback
import ../rules/bells { clock_text }
import ../rules/comparison { Side }
import ../rules/exposure { Tally, stays, tally }
import ../rules/school { Slot }
import ../rules/spells { Spell }
import ../study
import ./labels { Reading }

data Line {
  start: Int,
  end: Int,
  room: Text,
  activity: Text,
  found_a: Int,
  stale_a: Int,
  inherited_a: Int,
  draft_a: Int,
  found_b: Int,
  stale_b: Int,
  inherited_b: Int,
  draft_b: Int,
}

Line is fields.Fields

live all_stays = stays(study.day, focus.followed)

fn tally_of(stay: Spell<Slot>, side: Side) -> Tally {
  tally(study.breaths(side, focus.followed)[stay.start..stay.end], study.limits)
}

fn line_for(stay: Spell<Slot>) -> Line? {
  :inside(room) = stay.value.place else return none
  if room == :corridor { return none }

  (a, b) = (tally_of(stay, :a), tally_of(stay, :b))
  Line {
    start: stay.start,
    end: stay.end,
    room: room.label,
    activity: stay.value.activity.label,
    found_a: study.comparison.side(:a).ppm(room, stay.start),
    stale_a: a.stale,
    inherited_a: a.inherited,
    draft_a: a.draft,
    found_b: study.comparison.side(:b).ppm(room, stay.start),
    stale_b: b.stale,
    inherited_b: b.inherited,
    draft_b: b.draft,
  }
}

fn stale_in_corridor(side: Side) -> Int {
  @all_stays
    .filter(stay => stay.value.place == :inside(:corridor))
    .sum(stay => tally_of(stay, side).stale)
}

pub view Timetable() {
  live columns = [
    data_table.column("start", "When"),
    data_table.column("room", "Where"),
    data_table.column("found_a", "A: air at the start"),
    data_table.column("stale_a", "A: in stale air"),
    data_table.column("draft_a", "A: in a draft"),
    data_table.column("found_b", "B: air at the start"),
    data_table.column("stale_b", "B: in stale air"),
    data_table.column("draft_b", "B: in a draft"),
  ]
  live lines = @all_stays.filter_map(stay => line_for(stay))
  live table = data_table.table(@lines, line => "{line.start}", @columns, default_sort: "start")

  <section class="panel timetable">
    <data_table.Table
      table={@table}
      label="The timetable of the {focus.followed.label}"
      empty="The {focus.followed.label} have no lessons in school today."
    >
      view cell(line, field) {
        match field {
          "start" => <When line={line}/>
          "room" => <span><b>{line.room}</b> <span class="muted">" · {line.activity}"</span></span>
          "found_a" => <Reading ppm={line.found_a}/>
          "found_b" => <Reading ppm={line.found_b}/>
          "draft_a" => <Draft minutes={line.draft_a}/>
          "draft_b" => <Draft minutes={line.draft_b}/>
          "stale_a" => <Minutes stale={line.stale_a} inherited={line.inherited_a}/>
          "stale_b" => <Minutes stale={line.stale_b} inherited={line.inherited_b}/>
          else => "{@table.cell_text(line, field)}"
        }
      }
    </data_table.Table>
    <p class="muted">
      "The corridor adds {stale_in_corridor(:a)} min under A and {stale_in_corridor(:b)} min under B. "
      "A stale minute is inherited if it wouldn’t have been stale had the lesson begun with outdoor air."
    </p>
  </section>
}

view When(line: Line) {
  <span class.now={line.start <= playback.minute < line.end}>
    "{clock_text(line.start)}–{clock_text(line.end)}"
  </span>
}

view Minutes(stale: Int, inherited: Int) {
  if stale == 0 {
    <span class="muted">"None"</span>
  } else {
    <span><b>"{stale} min"</b> ", {inherited} inherited"</span>
  }
}

view Draft(minutes: Int) {
  if minutes == 0 { <span class="muted">"None"</span> } else { <b>"{minutes} min"</b> }
}
