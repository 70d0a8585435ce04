// What the model takes for granted. The figures come from the constants that the rules use.
import ../rules/energy
import ../rules/exposure
import ../rules/fan { sensor_full, sensor_idle }
import ../rules/limits { Limits }
import ../rules/mixing
import ../rules/school { Activity, Class, Room }
import ../rules/windows
import ../study

const indoor_activities = [Activity.exam, :lesson, :lunch, :singing, :wet_play, :walking, :sport]

pub view Assumptions() {
  <p class="caution">
    "The school and its days are invented, and the model is simple. "
    "It’s for showing how two designs differ, and not for sizing a real system."
  </p>
  <div class="assumptions">
    <Air/>
    <People/>
    <Rooms/>
    <Fan/>
    <Minimums/>
    <Windows/>
    <WindowAir/>
    <Energy/>
    <Counting/>
  </div>
}

view Card(title: Str, children: view()) {
  <section class="panel"><h2>{title}</h2> children()</section>
}

view Air() {
  <Card title="The air">
    <p>
      "Each room is one well-stirred box. Every minute, its breath and its fresh air are mixed "
      "in, and as much air leaves as came in."
    </p>
    <p class="formula">"next level = (level × room + breath) ÷ (room + fresh air)"</p>
    <p>
      "That level is on top of the {mixing.outdoor_ppm} ppm outdoors, which is where every room "
      "starts the day. No air passes between rooms."
    </p>
  </Card>
}

view People() {
  <Card title="The people">
    <p>
      "There are {school.roll} children in {Class.all.size} classes. Each class stays together, "
      "with one teacher. Each person breathes out this much carbon dioxide a minute:"
    </p>
    <ul class="breath">
      for activity in indoor_activities {
        <li>"{activity.label} " <b>"{activity.child_breath} mL"</b></li>
      }
      <li>"Any adult " <b>"{school.adult_breath} mL"</b></li>
    </ul>
  </Card>
}

view Rooms() {
  <Card title="The rooms">
    <p>
      "A class that changes places spends all five minutes in the corridor. Each room has this "
      "volume, and this much outdoor air leaks into it:"
    </p>
    <ul class="volumes">
      for room in Room.all {
        <li>"{room.label} " <b>"{room.cubic_meters} m³, {room.leak} L/s"</b></li>
      }
    </ul>
  </Card>
}

view Fan() {
  <Card title="The fan">
    <p>
      "Its size is the liters a second (L/s) that it delivers flat out. To stay quiet it runs at "
      "no more than {fan.quiet_percent}%, which the rooms divide by their shares."
    </p>
    <p>
      "A sensor asks for {sensor_idle.percent}% of its room’s schedule at {sensor_idle.ppm} ppm, "
      "rising to {sensor_full.percent}% at {sensor_full.ppm.with_commas()} ppm. If they ask for "
      "too much, all are cut back alike, as far as their minimums."
    </p>
    <p>
      "A flush runs the fan flat out for a changeover, and sends the extra to the rooms that "
      "were just used. That’s too loud to teach over, so there’s none in any room while any "
      "class is in a lesson, an exam, singing or sport. A class that’s only eating doesn’t stop "
      "one. The ducts can carry any flow."
    </p>
    <p>"With no fan there are no supplies, flush or fan energy, whatever its settings say."</p>
  </Card>
}

view Minimums() {
  <Card title="A room’s minimum">
    <p>
      "A room whose share would give it less than its minimum is scheduled exactly its minimum. "
      "The others divide the rest by their shares, and the same goes for them in turn."
    </p>
    <p>
      "A sensor asks for its usual percentage of that schedule, but neither asks for less than the "
      "minimum nor is cut back below it. A flush adds its extra on top, by shares. A room with no "
      "share gets its minimum, and isn’t flushed."
    </p>
    <p>"It holds all day, even in an empty room. Windows and leaks don’t count toward it."</p>
    <p>
      "If the minimums add up to more than the fan can quietly give, they’re all cut back alike, "
      "and a room without one gets air only in a flush."
    </p>
  </Card>
}

view Windows() {
  <Card title="When windows open">
    <p>
      "Windows stay shut unless a design has teachers open them. They decide as each minute "
      "begins, from the reading shown then."
    </p>
    <p>
      "Windows are shut if they’re locked, if no class is in the room, or during an exam there. "
      "The corridor has none."
    </p>
    <p>
      "Otherwise shut windows open at or above the design’s opening level, and open ones shut at "
      "{windows.closing_gap} ppm or more below it. The stuffy and stale thresholds never move a "
      "window."
    </p>
  </Card>
}

view WindowAir() {
  <Card title="Window air and drafts">
    <p>
      "Open windows let in {Room.english.window_flow} L/s of outdoor air, or "
      "{Room.hall.window_flow} in the hall. While it rains, and all day if it’s colder than "
      "{windows.ajar_below_celsius} °C, they’re only ajar and let in a third of that."
    </p>
    <p>
      "Their air mixes as the fan’s does, but is no part of a vent’s figure or the fan’s. "
      "Inherited minutes and explanations take the windows as they really were."
    </p>
    <p>
      "On a day colder than {exposure.draft_below_celsius} °C, each minute that a class spends in "
      "a room with open windows is a minute in a cold draft. Ajar counts as open."
    </p>
  </Card>
}

view Energy() {
  <Card title="Energy">
    <p>
      "The fan draws {F64(energy.crawl_milliwatts) / 1000.0} W for each L/s at a crawl. That "
      "rises with the square of its speed, to {energy.flat_out_milliwatts / 1000} W."
    </p>
    <p>
      "Heat lost is what it takes to warm the fan’s air to {energy.indoor_celsius} °C, and the "
      "windows’ too. Walls, leaks and body heat are the same under both designs, and are left out."
    </p>
    <p>
      "Heat recovery saves {energy.recovered_percent}% of the heat for the fan’s air, and adds "
      "{energy.recovery_drag_percent}% to the fan’s energy. It saves none of the windows’."
    </p>
  </Card>
}

view Counting() {
  <Card title="What counts as stale">
    <p>
      "A minute is stuffy if it ends at {study.limits.stuffy.with_commas()} ppm or more, and "
      "stale at {study.limits.stale.with_commas()} ppm or more. The slider under the plans moves "
      "both."
    </p>
    <p>
      "The average child is one who is in school that day, for stale air and for cold drafts. "
      "Those on the museum trip aren’t counted at all."
    </p>
    <p>
      "Carbon dioxide shows how much of the air has been breathed before. These thresholds are "
      "about ventilation, and aren’t safety limits."
    </p>
    <button
      class="small"
      disabled={study.limits == Limits {}}
      on.click={study.adjust_limits(:reset)}
    >
      "Reset the thresholds"
    </button>
  </Card>
}
