// The controls that record a skit and play it.
import icons { Icon }
import ../play
import ../rules/cues { ticks_per_second }
import ../rules/skits { in_seconds, most_ticks }

// A press disables its own button, so it hands the focus to the one that's wanted next. Stop has a
// button of its own, so that a press just after the time is up doesn't record over the skit.
pub view Transport() {
  live has_skit = play.reel is not none and not play.is_recording

  <section class="transport" aria-label="Skit">
    <button
      id="record"
      disabled={play.is_recording}
      on.click={
        play.record()
        Window.focus("stop")
      }
    >
      <Icon name={icons.circle}/>"Record"
    </button>
    <button
      id="stop"
      disabled={not play.is_recording}
      on.click={
        play.stop()
        Window.focus("play")
      }
    >
      <Icon name={icons.square}/>"Stop"
    </button>
    <button
      id="play"
      disabled={not @has_skit or play.is_playing}
      on.click={
        play.play()
        Window.focus("pause")
      }
    >
      <Icon name={icons.play}/>"Play"
    </button>
    <button
      id="pause"
      disabled={not play.is_playing}
      on.click={
        play.pause()
        Window.focus("play")
      }
    >
      <Icon name={icons.pause}/>"Pause"
    </button>
    <Timeline/>
  </section>
}

view Timeline() {
  live tenths = play.reel.map(reel => reel.skit.tenths()) else 0

  <div class="timeline">
    <span role="timer" class.recording={play.is_recording}>
      if play.activity is :recording(recorded) {
        "{(most_ticks - recorded.tick).ceil_div(ticks_per_second)} s left"
      } else if play.reel is none {
        "No skit yet"
      } else {
        {in_seconds(@tenths)}
      }
    </span>
  </div>
}
