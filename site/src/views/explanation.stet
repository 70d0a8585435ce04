// The events behind a selected reading, and how much of it each one accounts for.
import icons { Icon }
import widgets/dialog
import ../focus { Selection }
import ../rules/bells { clock_text }
import ../rules/causes { Event }
import ../rules/comparison { Side }
import ../rules/mixing { outdoor_ppm }
import ../study
import ./chart { Chart }
import ./event_words
import ./labels { Reading }

// The oldest events are lumped together, for as long as they add up to fewer ppm than this.
const least_listed = 15

const layer_colors = 6

// The events that are worth a line each, latest first.
fn listed_events(selection: Selection) -> List<Event> {
  events =
    causes.events_behind(study.comparison.side(selection.side), selection.room, selection.minute)
  var total = 0
  for at, event in events {
    total += event.ppm
    if total >= least_listed { return events[at..].reversed() }
  }

  []
}

pub view Explanation(selection: Selection) {
  live events = listed_events(selection)
  live crowded = @events.filter(event => event.crowd.people() > 0)
  live ppm = study.comparison.side(selection.side).ppm(selection.room, selection.minute)
  live traces = @ppm - outdoor_ppm - @events.sum(event => event.ppm)

  <dialog.Dialog
    class="explanation"
    aria-label="The events behind this reading"
    on.close={focus.deselect()}
  >
    <header>
      <h2>"{selection.room.label} at {clock_text(selection.minute)}"</h2>
      <button class="ghost icon" aria-label="Close" on.click={focus.deselect()}>
        <Icon name={icons.x}/>
      </button>
    </header>
    <Sides selection={selection}/>
    <Layers selection={selection} events={@crowded}/>
    <ol>
      for event in @events {
        if @crowded.find(event) is some(layer) {
          <Cause selection={selection} cause={event} layer={layer}/>
        } else {
          <Gap selection={selection} gap={event}/>
        }
      }
      if @traces > 0 {
        <li class="cause"><b>"Traces from earlier"</b><span class="part">"+{@traces}"</span></li>
      }
      <li class="cause">
        <b>"Already in outdoor air"</b><span class="part">"{outdoor_ppm}"</span>
      </li>
    </ol>
  </dialog.Dialog>
}

view Sides(selection: Selection) {
  <div class="choices">
    for side in Side.all {
      <button
        class="side-{side.name}"
        aria-pressed={side == selection.side}
        on.click={focus.select(Selection { ..selection, side })}
      >
        "{side.label} "
        <Reading ppm={study.comparison.side(side).ppm(selection.room, selection.minute)}/>
      </button>
    }
  </div>
}

// Each layer is painted over by the one before it, so what still shows is its own event's breath.
view Layers(selection: Selection, events: [Event]) {
  live replay = study.comparison.side(selection.side)
  live top = chart.top_for_room(selection.room)
  live first_start = events.last()?.start else selection.minute

  <div>
    <div class="plot">
      <Chart
        readings={@replay.readings(selection.room)}
        top={@top}
        label="The room’s air, in a layer for each event"
      >
        for layer, event in events {
          <path
            class="layer layer-{layer % layer_colors}"
            d={chart.area(causes.readings_if_emptied(@replay, selection.room, event.end))}
          />
        }
        <path
          class="layer"
          d={chart.area(causes.readings_if_emptied(@replay, selection.room, @first_start))}
        />
      </Chart>
      <chart.StaleLabel top={@top}/>
      <chart.Future/>
    </div>
    <chart.Hours/>
  </div>
}

view Cause(selection: Selection, cause: Event, layer: Int) {
  live replay = study.comparison.side(selection.side)
  live given = causes.service(@replay, selection.room, cause)
  live airing = causes.airing(@replay, selection.room, cause)

  <li class="cause layer-{layer % layer_colors}">
    <div>
      <b>{event_words.title(cause.crowd)}</b>
      <p>"From {clock_text(cause.start)}: {event_words.detail(cause, @given, @airing)}"</p>
    </div>
    <span class="part">"+{cause.ppm.with_commas()}"</span>
  </li>
}

view Gap(selection: Selection, gap: Event) {
  live replay = study.comparison.side(selection.side)

  <li class="gap">
    "Empty for {gap.end - gap.start} min, going from "
    "{@replay.ppm(selection.room, gap.start).with_commas()} to "
    "{@replay.ppm(selection.room, gap.end).with_commas()} ppm."
    {event_words.flush_note(causes.service(@replay, selection.room, gap))}
  </li>
}
