// The controls for one design.
import ../rules/bells { day_length }
import ../rules/comparison { Side }
import ../rules/design {
  Design, fan_step, highest_minimum, highest_opening, largest_fan, lowest_opening, minimum_step,
  smallest_fan, widest_share,
}
import ../rules/fan
import ../rules/school { Room }
import ../rules/shortfall { Shortfall, fan_size_needed }
import ../rules/spells { spells }
import ../study
import ./labels { DesignTitle, list_in_words }

pub view Designer(side: Side) {
  live current = study.design_of(side)

  <section class="panel designer side-{side.name}" aria-label="Settings of {side.label}">
    <DesignTitle side={side}/>
    <FanSize side={side} current={@current}/>
    <Switches side={side} current={@current}/>
    <RoomSettings side={side} current={@current}/>
    <Windows side={side} current={@current}/>
    <Footer side={side} current={@current}/>
  </section>
}

view FanSize(side: Side, current: Design) {
  <div class="setting fan-size" class.muted={not current.has_fan}>
    <b>"Fan size"</b>
    <input
      type="range"
      aria-label="Fan size in {side.label}"
      min={smallest_fan}
      max={largest_fan}
      step={fan_step}
      disabled={not current.has_fan}
      value={current.fan_size}
      on.input={study.adjust_design(side, :fan_size(value))}
    />
    <b class="readout">"{current.fan_size.with_commas()} L/s"</b>
  </div>
}

view Switches(side: Side, current: Design) {
  <div class="switches">
    <Switch
      side={side}
      name="Flush between lessons"
      hint="Run the fan flat out between lessons, for the rooms that were just used"
      is_on={current.has_flush}
      is_disabled={not current.has_fan}
      on.flip={study.adjust_design(side, :flush(value))}
    />
    <Switch
      side={side}
      name="CO₂ sensors"
      hint="Give stuffy rooms more air than their share, and fresh rooms less"
      is_on={current.has_sensors}
      is_disabled={not current.has_fan}
      on.flip={study.adjust_design(side, :sensors(value))}
    />
    <Switch
      side={side}
      name="Heat recovery"
      hint="Warm the fresh air with the stale air, which makes the fan work harder"
      is_on={current.has_heat_recovery}
      is_disabled={not current.has_fan}
      on.flip={study.adjust_design(side, :heat_recovery(value))}
    />
    <Switch
      side={side}
      name="No fan"
      hint="See the school as it stands, and keep the fan’s settings for later"
      is_on={not current.has_fan}
      on.flip={study.adjust_design(side, :fan(not value))}
    />
  </div>
}

// A row for each room: its share and minimum, the schedule that they give, and its air all day.
view RoomSettings(side: Side, current: Design) {
  live schedule = fan.schedule(current)
  live short = Shortfall(current)

  <div class="setting headings muted">
    <span>"Room"</span>
    <span class="share">"Its share"</span>
    <span class="minimum">"Minimum"</span>
    <span class="readout">"Schedule"</span>
    <span class="all-day">"Its air, all day"</span>
  </div>
  for room in Room.all {
    <div class="setting per-room room-{room.name}">
      <span>{room.label}</span>
      <input
        type="range"
        class="share"
        aria-label="Share for {room.label} in {side.label}"
        aria-valuetext="{@schedule[Int(room)]} liters a second"
        min="0"
        max={widest_share}
        disabled={not current.has_fan}
        value={current.share(room)}
        on.input={study.adjust_design(side, :share(room, value))}
      />
      <MinimumPicker side={side} current={current} room={room}/>
      <span class="readout" class.danger={@short.under_minimum.has(room)}>
        "{@schedule[Int(room)].with_commas()} L/s"
      </span>
      <DayStrip side={side} room={room}/>
    </div>
  }
  <ScheduleNote current={current} total={@schedule.sum()} short={@short}/>
}

view ScheduleNote(current: Design, total: Int, short: Shortfall) {
  live airless: List<Text> = short.airless.map(room => room.label)
  live minimums = fan.minimum_flows(current).sum()

  <p class="schedule-note" class.muted={short.is_empty()} class.danger={not short.is_empty()}>
    if not current.has_fan {
      "There’s no fan. Its settings are kept for when it returns."
    } else if short.is_fan_too_small() {
      "The minimums add up to {@minimums.with_commas()} L/s, but the fan’s quiet speed is "
      "{total.with_commas()}. So they’re all cut back alike, and the shares get nothing. "
      {fan_advice(current)}
    } else if not @airless.is_empty() {
      "The minimums add up to {@minimums.with_commas()} L/s, and the fan’s quiet speed is "
      "{total.with_commas()}. That leaves no air in the schedule for {list_in_words(@airless)}."
    } else if total == 0 {
      "Every room is shut off, so the fan delivers nothing."
    } else if total < fan.quiet_flow(current) {
      "No room has a share, so the schedule is just the minimums, {total.with_commas()} L/s."
    } else {
      "The rooms share {total.with_commas()} L/s, the fan’s quiet speed."
    }
  </p>
}

fn fan_advice(current: Design) -> Text {
  size = fan_size_needed(current) else return "Even the largest fan is too small for them."
  "They need a fan of at least {size.with_commas()} L/s. That size covers only the minimums."
}

// A list lets a finger pick an exact figure, which a slider with 61 steps wouldn't.
view MinimumPicker(side: Side, current: Design, room: Room) {
  <select
    class="minimum"
    class.unset={current.minimum(room) == 0}
    aria-label="Minimum for {room.label} in {side.label}"
    disabled={not current.has_fan}
    value={current.minimum(room)}
    on.change={study.adjust_design(side, :minimum(room, value))}
  >
    for flow in 0..=highest_minimum by minimum_step {
      <option value="{flow}">"{flow} L/s"</option>
    }
  </select>
}

view Windows(side: Side, current: Design) {
  <div class="windows">
    <Switch
      side={side}
      name="Teachers open windows"
      hint="Open a room’s windows when its air reaches the level below, except in an exam"
      is_on={current.opens_windows}
      on.flip={study.adjust_design(side, :windows(value))}
    />
    <div class="setting opening-level" class.muted={not current.opens_windows}>
      <b>"Open at"</b>
      <input
        type="range"
        aria-label="Windows open at, in {side.label}"
        aria-valuetext="{current.opening_level} ppm"
        min={lowest_opening}
        max={highest_opening}
        step="50"
        value={current.opening_level}
        on.input={study.adjust_design(side, :opening_level(value))}
      />
      <b class="readout">"{current.opening_level.with_commas()} ppm"</b>
    </div>
    <div class="setting locks" class.muted={not current.opens_windows}>
      <b>"Locked"</b>
      <div>
        for room in Room.all.filter(it => it.has_windows()) {
          <label>
            <input
              type="checkbox"
              aria-label="Lock {room.label} windows in {side.label}"
              checked={current.is_locked(room)}
              on.change={study.adjust_design(side, :lock(room, checked))}
            />
            {room.label}
          </label>
        }
      </div>
    </div>
  </div>
}

view Footer(side: Side, current: Design) {
  live first = study.first_designs[Int(side)]
  live other = study.design_of(side.other())

  <footer>
    <button
      class="small"
      disabled={current == @other}
      on.click={study.replace_design(
        side,
        @other,
        "{side.label} is now a copy of {side.other().letter}.",
      )}
    >
      "Copy from {side.other().letter}"
    </button>
    <button
      class="small"
      aria-label="Reset {side.label}"
      disabled={current == @first}
      on.click={study.replace_design(side, @first, "{side.label} has been reset.")}
    >
      "Reset"
    </button>
  </footer>
}

// The label shows the hint to a pointer, and the switch shows it to the keyboard.
view Switch(
  side: Side,
  name: Str,
  hint: Str,
  is_on: Bool,
  is_disabled: Bool = false,
  on.flip: Bool,
) {
  <label data-tip={hint}>
    <input
      type="checkbox"
      role="switch"
      aria-label="{name} in {side.label}"
      data-tip={hint}
      disabled={is_disabled}
      checked={is_on}
      on.change={on.flip(checked)}
    />
    {name}
  </label>
}

view DayStrip(side: Side, room: Room) {
  live qualities =
    study.comparison.side(side).readings(room)[1..].map(ppm => study.limits.judge(ppm))

  <svg
    class="all-day"
    viewBox="0 0 {day_length} 1"
    preserveAspectRatio="none"
    role="img"
    aria-label="{room.label} is stale for {@qualities.count(quality => quality == :stale)} min"
  >
    for spell in spells(@qualities) {
      <rect class="{spell.value.name}" x={spell.start} width={spell.end - spell.start} height="1"/>
    }
  </svg>
}
