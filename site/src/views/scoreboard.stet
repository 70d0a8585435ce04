// The two designs' results for the whole day, side by side and in a sentence.
import ../rules/bells { day_length }
import ../rules/comparison { Side }
import ../rules/outcome { Measure, Outcome }
import ../study
import ./labels { amount_text }

fn difference(a: Outcome, b: Outcome, measure: Measure) -> Text {
  extra = b.amount(measure) - a.amount(measure)
  if extra == 0 { return "the same" }
  "{amount_text(measure, extra.abs())} {if extra > 0 { "more" } else { "less" }}"
}

fn verdict(a: Outcome, b: Outcome) -> Text {
  has_draft = a.amount(:draft) > 0 or b.amount(:draft) > 0
  draft = if has_draft { " and {difference(a, b, :draft)} cold draft" } else { "" }
  "compared with A, design B gives a child {difference(a, b, :stale)} stale air{draft}, "
    + "takes {difference(a, b, :fan)} fan energy and loses {difference(a, b, :heat)} heat."
}

pub view Scoreboard() {
  live outcomes = Side.all.map(side => study.outcome_of(side, day_length))

  <section class="panel scoreboard" aria-label="Results for the whole day">
    <p class="verdict">
      <b>"{study.day.label}, all day: "</b> {verdict(@outcomes[0], @outcomes[1])}
    </p>
    for measure in Measure.all {
      most = @outcomes.map(result => result.amount(measure)).max() else 0
      <div class="measure-{measure.name}">
        <h3>{measure.label}</h3>
        for side in Side.all {
          amount = @outcomes[Int(side)].amount(measure)
          <div class="score side-{side.name}">
            <b>{side.letter}</b>
            <span class="track">
              <span class="bar" style.width="{amount * 100 / max(most, 1)}%"></span>
            </span>
            <span class="amount">{amount_text(measure, amount)}</span>
          </div>
        }
      </div>
    }
  </section>
}
