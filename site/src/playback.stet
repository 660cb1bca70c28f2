// The moment of the week that's on show.
import ./state

const ticks_a_second = 80.0

// Until someone picks a moment, the page shows the middle of the first run.
var chosen: Int? = none

pub var is_playing = false

live first_run = state.timeline.events.first_where(event => event.work is :crushing(_))

live suggested = if @first_run is some(run) {
  state.timeline.tick(run.day, (run.start + run.end) / 2)
} else {
  0
}

// A change of hours can shorten the week after a moment has been picked.
pub live tick = min(@chosen else @suggested, state.timeline.last_tick())
pub live snapshot = state.timeline.snapshot(@tick)

pub fn go_to(target: Int) {
  @chosen = target
  @is_playing = false
}

pub fn play() {
  if @chosen is none or @tick == state.timeline.last_tick() { @chosen = 0 }
  @is_playing = true
}

pub fn pause() { @is_playing = false }

task advance {
  run while @is_playing

  var position = F64(@tick), last_frame = await Window.next_frame()
  while @tick < state.timeline.last_tick() {
    now = await Window.next_frame()

    // A hidden tab gets no frames, and shouldn't jump ahead when it's shown again.
    position += min(now - last_frame, 250.0) / 1000.0 * ticks_a_second
    last_frame = now
    @chosen = position.to_int_clamped(0, state.timeline.last_tick())
  }

  @is_playing = false
}
