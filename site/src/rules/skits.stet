// A skit is a first scene and a cue for each tick after it. The liquid's part isn't kept, since the
// same cues always move it in the same way.
import ./cues { Cue, ticks_per_second }
import ./liquid { Liquid }
import ./magnets { Color }
import ./packing { pack_velocity, unpack_velocity }
import ./scenes { Scene }
import ./stage

pub const most_ticks = 15 * ticks_per_second
pub const ticks_per_tenth = ticks_per_second / 10

// Ticks count from `start`, but only those from `first_tick` on are shown. The ones that were cut
// off before it stay as a lead-in: a code has no room for that moment's exact liquid, and a rounded
// one would flow to another ending.
pub type Skit {
  pub readonly start: Scene,
  pub readonly cues: List<Cue>,
  pub readonly first_tick: Int = 0,
  pub readonly is_cut: Bool = false,
}
  // No skit is longer than 15 seconds, or too busy for a link. A cut may leave just the busy part.
  claim @cues.size <= 900
  claim @cues.sum(cue => cue.size()) <= room_for(if @is_cut { 900 } else { @cues.size })
  claim if @is_cut { 0 <= @first_tick < @cues.size } else { @first_tick == 0 }

// The bytes that a link can spare for the cues of so many ticks. That's enough to move two magnets
// in every tick, or all four in every other.
fn room_for(ticks: Int) -> Int { 9 * ticks + 8 }

// An empty skit. The least difference in the liquid grows, so it starts from just what a code
// keeps.
pub fn Skit.new(scene: Scene) -> Skit {
  var rounded = Liquid.at(scene.liquid.drops.map(stage.snapped)) else panic("that's all the drops")
  rounded.set_moving(scene.liquid.velocities.map(it => unpack_velocity(pack_velocity(it))))
  Skit { start: Scene { ..scene, liquid: rounded, magnets: scene.magnets.snapped() }, cues: [] }
}

// `first_tick` is none for a skit that has never been cut. The result is none if the skit would be
// too long or too busy, or has been cut to nothing.
pub fn Skit.of(take start: Scene, take script: List<Cue>, first_tick: Int?) -> Skit? {
  if script.size > most_ticks { return none }
  if first_tick is some(tick) and not (0 <= tick < script.size) { return none }
  is_cut = first_tick is not none
  room = room_for(if is_cut { most_ticks } else { script.size })
  if script.sum(cue => cue.size()) > room { return none }
  Skit { start, cues: script, first_tick: first_tick else 0, is_cut }
}

// This counts the lead-in too, so it's the last moment's tick.
pub fn Skit.ticks(self) -> Int { @cues.size }

// Whether it takes no more ticks.
pub fn Skit.is_full(self) -> Bool { @is_cut or @cues.size >= most_ticks }

// Adds a tick. If there's no room for the cue's moves, they're left for the next one.
pub fn Skit.add(edit self, cue: Cue) {
  require not @is_full()

  claim identical(@start, old @start)
  claim @cues.size == old @cues.size + 1 and identical(@cues[..old @cues.size], old @cues)
  claim @cues[old @cues.size].skin == cue.skin and @cues[old @cues.size].held == cue.held

  // Moves are never put off in two ticks running.
  claim if old @has_room_for(17) { identical(@cues[old @cues.size], cue) }
  claim identical(@cues[old @cues.size], cue) or @has_room_for(17)

  @cues.push(if @has_room_for(cue.size()) { cue } else { Cue { skin: cue.skin, held: cue.held } })
}

fn Skit.has_room_for(self, bytes: Int) -> Bool {
  @cues.sum(cue => cue.size()) + bytes <= room_for(@cues.size + 1)
}

pub type Cut = start_here | end_here

// A cut has to take something off, and leave a tenth of a second. The slider's last step counts as
// one, so that a skit can be cut at every stop between its ends.
pub fn Skit.can_cut(self, how: Cut, tick: Int) -> Bool {
  claim if result { @first_tick < tick < @ticks() }
  claim if @first_tick + 6 <= tick <= @ticks() - 6 { result }
  claim every tenth in 1..@tenths() {
    if tick == @tick_at(tenth) { result }
  }

  match how {
    :start_here =>
      @first_tick < tick and (tick + ticks_per_tenth <= @ticks() or tick == @tick_at(@tenths() - 1))
    :end_here => @first_tick + ticks_per_tenth <= tick < @ticks()
  }
}

pub fn Skit.cut(edit self, how: Cut, tick: Int) {
  require @can_cut(how, tick)

  claim identical(@start, old @start) and identical(@cues, (old @cues)[..@ticks()])
  claim match how {
    :start_here => @first_tick == tick and @ticks() == old @ticks()
    :end_here => @first_tick == old @first_tick and @ticks() == tick
  }

  // A tenth of a second is left to play, or half of one from the slider's last step.
  spec is_last_step = how == :start_here and tick == (old self).tick_at(old @tenths() - 1)
  claim @ticks() - @first_tick >= if is_last_step { 3 } else { 6 }

  match how {
    :start_here => @first_tick = tick
    :end_here => @cues.truncate(tick)
  }

  @is_cut = true
}

// The magnet that was in the player's hand after so many ticks.
pub fn Skit.held_at(self, tick: Int) -> Color? {
  if tick == 0 { none } else { @cues[tick - 1].held }
}

// Its length, to the nearest tenth of a second.
pub fn Skit.tenths(self) -> Int {
  max(1, (@ticks() - @first_tick + ticks_per_tenth / 2) / ticks_per_tenth)
}

// The last tenth stands for the very end.
pub fn Skit.tick_at(self, tenth: Int) -> Int {
  require tenth >= 0

  claim 0 <= @first_tick <= result <= @ticks()

  if tenth >= @tenths() { @ticks() } else { @first_tick + tenth * ticks_per_tenth }
}

pub fn Skit.tenth_at(self, tick: Int) -> Int {
  if tick >= @ticks() { return @tenths() }
  min((tick - @first_tick) / ticks_per_tenth, @tenths() - 1)
}

// As in "8 s" or "0.5 s".
pub fn in_seconds(tenths: Int) -> Text {
  if tenths % 10 == 0 { "{tenths / 10} s" } else { "{tenths / 10}.{tenths % 10} s" }
}
