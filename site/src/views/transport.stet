// The bar that plays, pauses and rewinds the day.
import icons { Icon }
import ../playback
import ../rules/bells { Session, clock_text }
import ../rules/playhead { Speed }
import ../study
import ./commentary { commentary, headline }
import ./scale { percent_of_day }

pub view Transport() {
  <section class="panel transport" aria-label="Playback">
    <Buttons/>
    <time>{clock_text(playback.minute)}</time>
    <p class="news" class.ringing={bells.changing_to(playback.minute) is not none}>
      <span class="bell"><Icon name={icons.bell}/></span>
      <span><b>"{headline(playback.minute)}: "</b>{commentary(study.day, playback.minute)}</span>
    </p>
    <div class="options">
      <SoundButton/>
      <select aria-label="Speed" value={playback.speed} on.change={playback.set_speed(value)}>
        for speed in Speed.all {
          <option value={speed.name}>"{speed.minutes_per_second} min/s"</option>
        }
      </select>
    </div>
    <Timeline/>
  </section>
}

view SoundButton() {
  <button
    class="ghost icon"
    aria-label="Bell sound"
    data-tip="Bell sound"
    aria-pressed={playback.has_sound}
    on.click={playback.switch_sound()}
  >
    if playback.has_sound { <Icon name={icons.volume_2}/> } else { <Icon name={icons.volume_x}/> }
  </button>
}

view Buttons() {
  <div class="buttons">
    <button
      class="primary play"
      data-tip="Play or pause"
      data-tip-keys="K"
      on.click={playback.play_or_pause()}
    >
      if playback.is_playing {
        <Icon name={icons.pause}/>"Pause"
      } else {
        <Icon name={icons.play}/>"Play"
      }
    </button>
    <button aria-label="From the start" on.click={playback.play_from_start()}>
      <Icon name={icons.rotate_ccw}/><span class="wide-only">"From the start"</span>
    </button>
    <button
      class="ghost icon"
      aria-label="Previous bell"
      data-tip="Previous bell"
      data-tip-keys="J"
      on.click={playback.previous_bell()}
    >
      <Icon name={icons.skip_back}/>
    </button>
    <button
      class="ghost icon"
      aria-label="Next bell"
      data-tip="Next bell"
      data-tip-keys="L"
      on.click={playback.next_bell()}
    >
      <Icon name={icons.skip_forward}/>
    </button>
  </div>
}

// The timetable is drawn behind a slider that has no track of its own.
view Timeline() {
  <div class="timeline">
    <div class="sessions" aria-hidden="true">
      for session in Session.all {
        length = session.end - session.start
        <span
          class.short={length < 30}
          style.left="{percent_of_day(session.start)}%"
          style.width="{percent_of_day(length)}%"
        >
          if session != :home { {session.label} }
        </span>
      }
      if study.day.rain() is some((start, end)) {
        <i
          class="shower"
          style.left="{percent_of_day(start)}%"
          style.width="{percent_of_day(end - start)}%"
        >
          <Icon name={icons.cloud_rain}/>
        </i>
      }
    </div>
    <input
      type="range"
      aria-label="Time of day"
      aria-valuetext={clock_text(playback.minute)}
      min="0"
      max={bells.day_length}
      value={playback.minute}
      on.input={playback.pause_at(value)}
    />
  </div>
}
