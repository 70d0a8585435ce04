// The moment of the day that's on show, and how it moves. No result depends on anything here.
import ./chime
import ./rules/bells { Minute }
import ./rules/playhead { Playhead, Speed }

// A hidden tab gets no frames, so a longer gap than this counts as this many milliseconds.
const longest_frame = 250

// The page opens late in the wet lunch, when the two designs already look different.
var position = Playhead.at(284)

pub var speed = Speed.normal
pub var is_playing = false
pub var has_sound = false

pub live minute: Minute = @position.minute()
pub live time = @position.time()

pub fn set_speed(chosen: Speed) { @speed = chosen }

pub fn switch_sound() {
  @has_sound = not @has_sound
  if @has_sound { chime.ring() }
}

pub fn pause_at(target: Minute) {
  @position = Playhead.at(target)
  @is_playing = false
}

pub fn next_bell() { pause_at(@position.next_bell()) }
pub fn previous_bell() { pause_at(@position.previous_bell()) }

pub fn play_from_start() {
  @position = Playhead.at(0)
  @is_playing = true
}

pub fn play_or_pause() {
  if @position.is_at_end() { play_from_start() } else { @is_playing = not @is_playing }
}

task play {
  run while @is_playing

  var last_frame = (await Window.next_frame()).round()
  while not @position.is_at_end() {
    now = (await Window.next_frame()).round()
    bell = @position.next_bell()
    @position = @position.after(u16((now - last_frame).to_int_clamped(0, longest_frame)), @speed)
    if @has_sound and @position.minute() >= bell { chime.ring() }
    last_frame = now
  }

  @is_playing = false
}
