// A School Day's Air: one made-up school day, replayed under two ventilation designs.
import site
import widgets/tabs
import widgets/toasts
import widgets/tooltips
import ./focus { Topic }
import ./keys
import ./rules/comparison { Side }
import ./study
import ./swipes
import ./views/all_days { AllDays }
import ./views/assumptions { Assumptions }
import ./views/day_picker { DayPicker }
import ./views/designer { Designer }
import ./views/explanation { Explanation }
import ./views/follow { FollowAClass }
import ./views/legend { Legend }
import ./views/plan { Plan }
import ./views/rooms { RoomPeaks }
import ./views/scoreboard { Scoreboard }
import ./views/transport { Transport }

// The site finds its files from its own address, so it works in any folder of a website.
const config = site.Config { base: "./" }

// Every result follows from the day, the designs and the thresholds, and only their own controls
// can change those. So playing, rewinding and looking around can't.
claim never uses study.choose_day except [DayPicker, AllDays]
claim never uses study.adjust_design except [Designer]
claim never uses study.replace_design except [Designer, study.withdraw_outdated_undos]
claim never uses study.adjust_limits except [Legend, Assumptions]
claim never uses Storage.set except [study.adjust_design, study.replace_design, study.adjust_limits]

view Page() {
  <main on.keydown={keys.press(event)} on.mount={swipes.guard_sliders()}>
    <header>
      <hgroup>
        <h1>"A School Day’s Air"</h1>
        <p class="muted">"One made-up day at Larkfield School, under two ventilation designs."</p>
      </hgroup>
      <DayPicker/>
    </header>
    <Transport/>
    <div class="pair">
      for side in Side.all { <Plan side={side}/> }
    </div>
    <Legend/>
    <Topics/>
    if focus.selected is some(selection) { <Explanation selection={selection}/> }
    <toasts.ToastList/>
    <tooltips.Tooltips/>
  </main>
}

view Topics() {
  <tabs.Tabs
    id="topics"
    class="topics"
    aria-label="Topics"
    items={Topic.all}
    selected={focus.topic}
    on.select={focus.open(value)}
  >
    view label(topic) { {topic.label} }
  </tabs.Tabs>
  <tabs.Panel id="topics" class="topic">
    match focus.topic {
      :follow => <FollowAClass/>
      :peaks => <RoomPeaks/>
      :designs => {
        <Scoreboard/>
        <div class="pair">
          for side in Side.all { <Designer side={side}/> }
        </div>
      }
      :days => {
        <Scoreboard/>
        <AllDays/>
      }
      :assumptions => <Assumptions/>
    }
  </tabs.Panel>
}
