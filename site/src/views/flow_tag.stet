// An airflow's figure on a plan. It has a plate, so that it can be read while children pass under.
import ./layout { Point }

// The tag runs to the right of `at`, or else to its left.
pub view FlowTag(flow: Int, at: Point, runs_right: Bool) {
  live figure = flow.with_commas()
  live width = 22.0 + 6.8 * F64(@figure.size)
  live left = if runs_right { 0.0 } else { -@width }

  <g transform="translate({at.x} {at.y})">
    <g class="flow-tag">
      <rect class="plate" x={@left} y="-6.5" width={@width} height="13" rx="4"/>
      <text x={@left + @width / 2.0} y="4.2">{@figure}<tspan>" L/s"</tspan></text>
    </g>
  </g>
}
