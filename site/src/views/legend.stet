// What the colors mean, with the slider that moves their thresholds.
import widgets/range_slider { Range }
import ../rules/limits { highest_limit, lowest_limit }
import ../study
import ./window { WindowKey }

fn current_range() -> Range { Range { low: study.limits.stuffy, high: study.limits.stale } }

pub view Legend() {
  // The slider needs a var to edit, so these tasks keep one in step with the study.
  var range = current_range()

  task follow_study {
    restart on study.limits

    @range = current_range()
  }

  task follow_slider {
    restart on @range

    (moved, shown) = (@range, current_range())
    if moved.low != shown.low { study.adjust_limits(:stuffy(moved.low)) }
    if moved.high != shown.high { study.adjust_limits(:stale(moved.high)) }
  }

  <section class="legend" aria-label="Thresholds">
    <span class="muted">
      "Select a room to explain its carbon dioxide, in parts per million (ppm)."
    </span>
    <ul>
      <li class="fresh">"Fresh"</li>
      <li class="stuffy">"Stuffy from {study.limits.stuffy.with_commas()}"</li>
      <li class="stale">"Stale from {study.limits.stale.with_commas()}"</li>
    </ul>
    <span class="muted">"Move the thresholds"</span>
    <range_slider.Slider
      class="thresholds"
      min={lowest_limit}
      max={highest_limit}
      step={50}
      low_label="Stuffy threshold"
      high_label="Stale threshold"
      value={edit @range}
    />
    <WindowKey/>
  </section>
}
