// A School Day's Air: one made-up school day, replayed under two ventilation designs.
import ./playback
import ./rules/bells
import ./rules/replay { Side }
import ./views/day_picker { DayPicker }
import ./views/plan { Plan }

view Page() {
  <main>
    <header>
      <hgroup>
        <h1>"A School Day’s Air"</h1>
        <p class="muted">"One made-up day at Larkfield School, under two ventilation designs."</p>
      </hgroup>
      <DayPicker/>
    </header>
    <input
      type="range"
      aria-label="Time of day"
      min="0"
      max={bells.day_length}
      value={playback.minute}
      on.input={playback.go_to(value)}
    />
    <div class="pair">
      for side in Side.all { <Plan side={side}/> }
    </div>
  </main>
}
