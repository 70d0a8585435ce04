// The sentences that describe one event behind a reading.
import ../rules/causes { Airing, Event, Service }
import ../rules/days { Crowd }
import ../rules/fan { sensor_full }
import ../rules/school { Class }
import ./labels { list_in_words }

pub fn title(crowd: Crowd) -> Text {
  first = crowd.groups.first() else return "Empty"
  var names: List<Text> = crowd.groups.map(group => group.class.label)
  if names.size == Class.all.size { names = ["the whole school"] }
  if crowd.visitors > 0 { names.push("{crowd.visitors} parents") }
  reason = if first.activity == :wet_play { ", kept in by the rain" } else { "" }
  "{first.activity.label}: {list_in_words(names)}{reason}"
}

pub fn detail(event: Event, given: Service, airing: Airing) -> Text {
  people = event.crowd.people()
  each = ((given.average_supply + airing.flow()) / F64(people)).to_fixed(1)
  var words =
    "{people} people for {event.end - event.start} min, with {each} L/s of fresh air each."
  if given.fan_limited_minutes > 0 {
    words += " The fan’s quiet limit held the room back for {given.fan_limited_minutes} min."
  }

  if given.share_limited_minutes > 0 {
    words += " The room had all that its share allows for {given.share_limited_minutes} min."
  }

  if given.minimum_limited_minutes > 0 {
    words += " Its sensor was at its limit, {sensor_full.percent}% of the room’s minimum, "
      + "for {given.minimum_limited_minutes} min."
  }

  words + flush_note(given) + window_note(airing)
}

fn window_note(airing: Airing) -> Text {
  match airing {
    :unused => ""
    :locked => " A lock kept the windows shut."
    :exam => " The exam kept the windows shut."
    :allowed(0, 0, _) => " The windows stayed shut."
    :allowed(wide, 0, _) => " The windows were wide open for {wide} min."
    :allowed(0, ajar, _) => " The windows were ajar for {ajar} min."
    :allowed(wide, ajar, _) => " The windows were wide open for {wide} min and ajar for {ajar} min."
  }
}

pub fn flush_note(given: Service) -> Text {
  if given.flushed_minutes > 0 { " Flushed for {given.flushed_minutes} min." } else { "" }
}
