// The controls that record a skit, play it and cut it.
import browser
import icons { Icon }
import ../play
import ../playback
import ../rules/cues { ticks_per_second }
import ../rules/skits { Cut, in_seconds }

live can_play = playback.reel is not none and not play.is_recording

// A button that has done its job is disabled, so its focus goes to the one that's wanted next.
task pass_focus_on {
  restart on play.is_recording, play.is_playing

  if document.active_element?.id is not some("record" | "stop" | "play" | "pause") { return }
  next = if play.is_recording { "stop" } else if play.is_playing { "pause" } else { "play" }
  await next_draw()
  if document.get_element_by_id(next) is some(button) { button.focus(prevent_scroll: true) }
}

// Stop has a button of its own, so that a press just after the time is up doesn't record again.
pub view Transport() {
  <section class="transport" aria-label="Skit">
    <button id="record" disabled={play.is_recording} on.click={play.record()}>
      <Icon name={icons.circle}/>"Record"
    </button>
    <button id="stop" disabled={not play.is_recording} on.click={play.stop()}>
      <Icon name={icons.square}/>"Stop"
    </button>
    <button id="play" disabled={not @can_play or play.is_playing} on.click={playback.start()}>
      <Icon name={icons.play}/>"Play"
    </button>
    <button id="pause" disabled={not play.is_playing} on.click={playback.pause()}>
      <Icon name={icons.pause}/>"Pause"
    </button>
    <Timeline/>
  </section>
}

view Timeline() {
  live tenths = playback.reel.map(reel => reel.skit.tenths()) else 0

  // A press that leaves the slider where it is sends no input, but still asks for that moment.
  <div class="timeline">
    <input
      type="range"
      aria-label="Moment in the skit"
      aria-valuetext="{in_seconds(playback.place)} of {in_seconds(@tenths)}"
      disabled={not @can_play}
      min="0"
      max={F64(@tenths) / 10.0}
      step="0.1"
      value={F64(playback.place) / 10.0}
      on.input={playback.hold_at((value * 10.0).round().to_int_clamped(low: 0))}
      on.click={playback.hold_at(playback.place)}
      on.keydown={if is_for_slider(event) { playback.hold_at(playback.place) }}
    />
    <CutButton how={:start_here} label="Start here"/>
    <span role="timer" class.recording={play.is_recording}>
      if play.activity is :recording(recorder) {
        "{recorder.ticks_left().ceil_div(ticks_per_second)} s left"
      } else if playback.reel is none {
        "No skit yet"
      } else {
        "{(F64(playback.place) / 10.0).to_fixed(1)} / {in_seconds(@tenths)}"
      }
    </span>
    <CutButton how={:end_here} label="End here"/>
  </div>
}

view CutButton(how: Cut, label: Str) {
  <button
    class="small"
    disabled={not playback.can_cut(how)}
    on.click={
      playback.cut(how)
      Window.focus("play")
    }
  >
    <Icon name={icons.scissors}/>{label}
  </button>
}

fn is_for_slider(event: KeyEvent) -> Bool {
  if event.ctrl or event.meta or event.alt { return false }
  event.key.starts_with("Arrow") or event.key is "Home" | "End" | "PageUp" | "PageDown"
}
