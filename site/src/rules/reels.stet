// A reel is a skit with a place in it, to record at or to play from.
import ./cues { Cue }
import ./magnets { Color }
import ./scenes { Scene }
import ./skits { Cut, Skit, ticks_per_tenth }

// The liquid can't run backward, and takes a while to run through a whole skit. So `marks` keeps
// the scene at each tenth of a second, as far as it has been worked out.
pub type Reel {
  pub readonly skit: Skit,
  pub readonly tick: Int,
  pub readonly scene: Scene,
  marks: List<Frozen<Scene>>,
}
  // A moment is the same whether it was recorded, played through or jumped to.
  claim 0 <= @tick <= @skit.cues.size
  claim identical(@scene, scene_after(@skit.start, @skit.cues[..@tick]))
  claim @tick < 6 * @marks.size <= @skit.cues.size + 6
  claim every tenth in 0..@marks.size {
    identical(@marks[tenth].value, scene_after(@skit.start, @skit.cues[..6 * tenth]))
  }

spec fn scene_after(start: Scene, done: [Cue]) -> Scene {
  if done.is_empty() { return start }
  done[done.size - 1].played_on(scene_after(start, done[..done.size - 1]))
}

pub fn Reel.new(skit: Skit) -> Reel {
  claim identical(result.skit, skit) and result.tick == 0

  Reel { skit, tick: 0, scene: skit.start, marks: [Frozen.of(skit.start)] }
}

pub fn Reel.is_at_end(self) -> Bool { @tick == @skit.ticks() }

pub fn Reel.is_in_lead_in(self) -> Bool { @tick < @skit.first_tick }

// Adds a tick in which the magnets and the switch are as the player has them in `hands`.
pub fn Reel.record(edit self, hands: Scene, held: Color?) {
  require @is_at_end() and not @skit.is_full()

  claim @is_at_end() and @tick == old @tick + 1
  claim identical(@skit.start, old @skit.start)
    and identical(@skit.cues[..old @tick], old @skit.cues)

  @skit.add(Cue.between(@scene.magnets, hands, held))
  @advance()
}

// Records what was done since the last tick, so that Stop loses nothing.
pub fn Reel.catch_up(edit self, hands: Scene) {
  require @is_at_end()

  for _ in 0..2 {
    if @skit.is_full() or @has_taken_in(hands) { return }
    @record(hands, @skit.held_at(@tick))
  }
}

// Whether the magnets and the switch have caught up with `hands`.
pub fn Reel.has_taken_in(self, hands: Scene) -> Bool {
  @scene.magnets == hands.magnets.snapped() and @scene.skin == hands.skin
}

pub fn Reel.advance(edit self) {
  require not @is_at_end()

  claim identical(@skit, old @skit) and @tick == old @tick + 1

  @scene = @skit.cues[@tick].played_on(@scene)
  @tick += 1
  if @tick == @marks.size * ticks_per_tenth { @marks.push(Frozen.of(@scene)) }
}

// Goes to a tick, or as near to it as the marks allow, which takes less than a tenth's work.
pub fn Reel.seek(edit self, tick: Int) {
  require 0 <= tick <= @skit.ticks()

  claim identical(@skit, old @skit)
  claim @tick <= tick and if old @can_reach(tick) { @tick == tick }

  tenth = min(tick / ticks_per_tenth, @marks.size - 1)
  @tick = tenth * ticks_per_tenth
  @scene = @marks[tenth].value
  if tick - @tick >= ticks_per_tenth { return }
  while @tick < tick { @advance() }
}

// Makes the present moment the skit's first or last.
pub fn Reel.cut(edit self, how: Cut) {
  require @skit.can_cut(how, @tick)

  claim @tick == old @tick and identical(@scene, old @scene)
  claim @tick == if how == :start_here { @skit.first_tick } else { @skit.ticks() }

  // A cut changes none of the moments that it leaves.
  claim every tick in @skit.first_tick..=@skit.ticks() {
    identical(
      scene_after(@skit.start, @skit.cues[..tick]),
      scene_after(old @skit.start, (old @skit.cues)[..tick]),
    )
  }

  @skit.cut(how, @tick)
  @marks.truncate(@skit.ticks() / ticks_per_tenth + 1)
}

pub fn Reel.can_reach(self, tick: Int) -> Bool { tick < @marks.size * ticks_per_tenth }

pub fn Reel.is_marked(self) -> Bool { @can_reach(@skit.ticks()) }

// Works out one more mark, if any is missing.
pub fn Reel.mark_ahead(edit self) {
  claim identical(@skit, old @skit) and @tick == old @tick

  if @is_marked() { return }
  var scene = copy @marks[@marks.size - 1].value
  from = (@marks.size - 1) * ticks_per_tenth
  for tick in from..from + ticks_per_tenth { scene = @skit.cues[tick].played_on(scene) }

  @marks.push(Frozen.of(scene))
}
