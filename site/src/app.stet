// A School Day's Air: one made-up school day, replayed under two ventilation designs.
import widgets/tooltips
import ./rules/replay { Side }
import ./views/day_picker { DayPicker }
import ./views/legend { Legend }
import ./views/plan { Plan }
import ./views/transport { Transport }

view Page() {
  <main>
    <header>
      <hgroup>
        <h1>"A School Day’s Air"</h1>
        <p class="muted">"One made-up day at Larkfield School, under two ventilation designs."</p>
      </hgroup>
      <DayPicker/>
    </header>
    <Transport/>
    <div class="pair">
      for side in Side.all { <Plan side={side}/> }
    </div>
    <Legend/>
    <tooltips.Tooltips/>
  </main>
}
