import ../play
import ../rules/magnets { Color, farthest_gap, nearest_gap }
import ../rules/reading { Feature }
import ../rules/tricks

pub view Distances() {
  <section>
    <h2>"Distance from the skin"</h2>
    <div class="distances">
      for color in Color.all { <Distance color={color}/> }
    </div>
    <p class="hint">"Close in for spikes. Tap a magnet to lift or lower it, or scroll over it."</p>
    <SkinSwitch/>
  </section>
}

view Distance(color: Color) {
  live gap = Int(play.scene.magnets.get(color).gap)

  <label class="magnet-{color.name}">
    <span>{color.label} <small>" {@gap} mm"</small></span>
    <input
      type="range"
      aria-label="{color.label} distance"
      min={nearest_gap}
      max={farthest_gap}
      value={@gap}
      on.input={play.set_gap(color, value)}
    />
  </label>
}

view SkinSwitch() {
  live is_sticky = play.scene.skin == :sticky

  <label>
    <input
      type="checkbox"
      role="switch"
      checked={@is_sticky}
      on.change={play.set_skin(if checked { :sticky } else { :slick })}
    />
    "Liquid stays where you drop it"
  </label>
}

pub view Census() {
  live tally = play.face.tally
  live total = @tally.left_brow + @tally.right_brow + @tally.mustache + @tally.astray

  <section class="census">
    <h2>"{@total} drops in {play.face.pool_count.with_noun("pool", "pools")}"</h2>
    <dl>
      <Brow label="Left brow" drops={@tally.left_brow} brow={play.face.left_brow}/>
      <Brow label="Right brow" drops={@tally.right_brow} brow={play.face.right_brow}/>
      <div><dt>"Mustache"</dt><dd>{@tally.mustache}</dd></div>
      <div><dt>"Astray"</dt><dd>{@tally.astray}</dd></div>
    </dl>
  </section>
}

view Brow(label: Str, drops: Int, brow: Feature?) {
  <div>
    <dt>{label}</dt>
    <dd>{drops}</dd>
    <dd class="hint">
      if brow is some(it) { "{signed(it.lift)} mm, {signed(it.slant)}°" } else { "missing" }
    </dd>
  </div>
}

fn signed(number: Int) -> Text {
  if number > 0 { "+{number}" } else { "{number}" }
}

pub view Tricks() {
  <section>
    <h2>"Show me how"</h2>
    <div class="tricks">
      for trick in tricks.all key trick.mood {
        <button class="small" aria-current={play.mood == trick.mood} on.click={play.perform(trick)}>
          {trick.mood.label}
        </button>
      }
    </div>
  </section>
}
