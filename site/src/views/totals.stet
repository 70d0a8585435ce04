// What a design has added up to, by the moment that's on show.
import ../playback
import ../rules/comparison { Side }
import ../rules/energy
import ../study
import ./labels { kilowatt_hours }

pub view RunningTotals(side: Side) {
  live replay = study.comparison.side(side)
  live used = energy.used_until(@replay, playback.minute)
  live stale = study.exposures[Int(side)].stale_per_child(playback.minute, study.limits)
  live draft = study.exposures[Int(side)].draft_per_child(playback.minute)
  live is_flushing = not @replay.flushed_rooms(playback.minute).is_empty()

  <dl class="totals">
    <div>
      <dt>"Stale air so far"</dt>
      <dd class.some-stale={@stale > 0}>"{@stale}" <small>" min a child"</small></dd>
    </div>
    <div>
      <dt>"Cold draft so far"</dt>
      <dd class.some-draft={@draft > 0}>"{@draft}" <small>" min a child"</small></dd>
    </div>
    <div>
      <dt>"Fan energy so far"</dt>
      <dd>{kilowatt_hours(@used.fan_watt_hours)} <small>" kWh"</small></dd>
    </div>
    <div>
      <dt>"Heat lost so far"</dt>
      <dd>{kilowatt_hours(@used.heat_watt_hours)} <small>" kWh"</small></dd>
    </div>
    <div class.flushing={@is_flushing}>
      <dt>
        if @is_flushing {
          "Flushing now"
        } else if @replay.design.has_fan {
          "Fan now"
        } else {
          "No fan"
        }
      </dt>
      <dd>{@replay.airflow(playback.minute).delivered.with_commas()} <small>" L/s"</small></dd>
    </div>
  </dl>
}
