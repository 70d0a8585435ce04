// What a design has added up to, by the moment that's on show.
import ../playback
import ../rules/comparison { Side }
import ../rules/outcome { Measure, Outcome }
import ../study
import ./labels { amount_figure }

pub view RunningTotals(side: Side) {
  live replay = study.comparison.side(side)
  live so_far = study.outcome_of(side, playback.minute)
  live is_flushing = not @replay.flushed_rooms(playback.minute).is_empty()

  <dl class="totals">
    <Total label="Stale air so far" so_far={@so_far} measure={:stale}/>
    <Total label="Cold draft so far" so_far={@so_far} measure={:draft}/>
    <Total label="Fan energy so far" so_far={@so_far} measure={:fan}/>
    <Total label="Heat lost so far" so_far={@so_far} measure={:heat}/>
    <div class.flushing={@is_flushing}>
      <dt>
        if @is_flushing {
          "Flushing now"
        } else if @replay.design.has_fan {
          "Fan now"
        } else {
          "No fan"
        }
      </dt>
      <dd>{@replay.airflow(playback.minute).delivered.with_commas()} <small>" L/s"</small></dd>
    </div>
  </dl>
}

view Total(label: Str, so_far: Outcome, measure: Measure) {
  live amount = so_far.amount(measure)
  live unit: Text = if measure is :stale | :draft { "{measure.unit} a child" } else { measure.unit }

  <div>
    <dt>{label}</dt>
    <dd
      class.some-stale={measure == :stale and @amount > 0}
      class.some-draft={measure == :draft and @amount > 0}
    >
      {amount_figure(measure, @amount)} <small>" {@unit}"</small>
    </dd>
  </div>
}
