import ./fixtures { forged, idle_for, in_flight, juggling, sample_last_face, sample_skit }
import ./forces { Skin }
import ./magnets { Color, Magnets }
import ./reels { Reel }
import ./skits { Cut }
import ./stage { point }

test "whatever is done in a skit, it reads back exactly" (
  acts: List<(Color, u16, u16, u8, Skin, Color?)>,
  caption: Text,
  cuts: List<(Cut, u8)>,
) {
  var hands = in_flight()
  var skit = Skit(hands), were = Magnets()
  for index, (color, x, y, gap, skin, held) in acts {
    if skit.is_full() { break }
    if index % 3 == 0 { were = hands.magnets.snapped() }
    hands.magnets.move(color, point(F64(x), F64(y)) / 70.0)
    hands.magnets.set_gap(color, gap)
    hands.skin = skin
    skit.add(Cue.between(were, hands, held))
  }

  var sent = CaptionedSkit { skit, caption: caption.first_bytes(240) }
  expect CaptionedSkit.from_code(sent.code()) == sent
  for (how, place) in cuts {
    tick = Int(place) % (sent.skit.ticks() + 1)
    if not sent.skit.can_cut(how, tick) { continue }
    sent.skit.cut(how, tick)
    expect CaptionedSkit.from_code(sent.code()) == sent
  }
}

test "the busiest skit, with the longest caption, fits in a link and reads back" {
  var skit = Skit(in_flight())
  for tick in 0..900 { skit.add(Cue.between(Magnets(), juggling(tick, 4), :green)) }

  if each(false, true) { skit.cut(:start_here, 301) }
  sent = CaptionedSkit { skit, caption: "🧲".repeat(60) }
  expect 15_900 < sent.code().size <= 16_000
  expect CaptionedSkit.from_code(sent.code()) == sent
}

test "a code that's cut short anywhere, or has any character changed, is refused" {
  set_time_limit(120s)
  var skit = idle_for(20)
  if each(false, true) { skit.cut(:start_here, 6) }
  code = CaptionedSkit { skit, caption: "Mine." }.code()
  for at in 0..code.size {
    expect CaptionedSkit.from_code(code[..at]) is none and Pose.from_code(code[..at]) is none
    other = if code[at] == 'A' { "B" } else { "A" }
    expect CaptionedSkit.from_code("{code[..at]}{other}{code[at + 1..]}") is none
  }
}

test "a forged skit is refused if it's too long, too busy, miscounted or from another version" {
  all_four: List<u8> = [15] + List.filled(16, u8(50))
  expect CaptionedSkit.from_code(forged(900, List.filled(900, u8(0)))) is not none
  expect CaptionedSkit.from_code(forged(901, List.filled(901, u8(0)))) is none
  expect CaptionedSkit.from_code(forged(1, all_four)) is not none
  expect CaptionedSkit.from_code(forged(2, all_four + all_four)) is none
  expect CaptionedSkit.from_code(forged(1, all_four[..16])) is none
  expect CaptionedSkit.from_code(forged(1, [0, 0])) is none
  expect CaptionedSkit.from_code(forged(3, [0, 0])) is none
  expect CaptionedSkit.from_code(forged(1, [1, 50, 50, 50, 9])) is none
  expect CaptionedSkit.from_code(forged(1, [0], its_version: 2)) is none
  expect CaptionedSkit.from_code(forged(1, [0], its_version: 3)) is none
  expect CaptionedSkit.from_code(forged(1, [0, 0, 0], its_version: 3)) is none
}

fn forged_cut(count: u16, take script: List<u8>, first_tick: u16) -> CaptionedSkit? {
  script.put_be16(first_tick)
  CaptionedSkit.from_code(forged(count, script, its_version: 2))
}

// The bytes of so many ticks in which all four magnets move.
fn frantic(ticks: Size) -> List<u8> {
  List.filled_by(17 * ticks, at => u8(if at % 17 == 0 { 15 } else { 50 }))
}

test "a forged cut is refused if it has nothing left, or is too long or busy with its lead-in" {
  expect forged_cut(900, List.filled(900, u8(0)), 899)?.skit.first_tick == 899
  expect forged_cut(900, List.filled(900, u8(0)), 900) is none
  expect forged_cut(901, List.filled(901, u8(0)), 600) is none
  expect forged_cut(0, [], 0) is none
  expect forged_cut(476, frantic(476), 0) is not none
  expect forged_cut(477, frantic(477), 0) is none
}

test "a forged skit that's busy only at its start can be cut down to that part, and sent on" {
  code = forged(60, frantic(30) + List.filled(30, u8(0)))
  var opened = CaptionedSkit.from_code(code) else panic("it's unreadable")
  opened.skit.cut(:end_here, 30)
  expect CaptionedSkit.from_code(opened.code()) == opened
}

test "a forged skit can't put anything off the stage" {
  filler: u8 = each(0, 100, 255)
  place = [filler, filler, filler, 10]
  script = concat([[u8(255)], place, place, place, place, [u8(0)]])
  opened = CaptionedSkit.from_code(forged(2, script, filler)) else panic("it's unreadable")
  var reel = Reel(opened.skit)
  for _ in 0..2 {
    reel.advance()
    expect reel.scene.liquid.drops.count(stage.holds) == 600
    expect Color.all.all(color => stage.holds(reel.scene.magnets.horseshoe(color)))
  }
}

test "no bytes make the reader panic" (count: u8, script: List<u8>) {
  if CaptionedSkit.from_code(forged(count % 8, script, its_version: each(1, 2))) is some(opened) {
    expect opened.skit.ticks() == count % 8
  }
}

test "a real skit from the first version plays here just as it did in the browser" {
  opened = CaptionedSkit.from_code(sample_skit) else panic("it's unreadable")
  var reel = Reel(opened.skit)
  while not reel.is_at_end() { reel.advance() }

  expect reel.tick == 180 and opened.code() == sample_skit
  expect Pose { scene: reel.scene, caption: opened.caption }.code() == sample_last_face
}

test "that skit, cut while its liquid is moving and then sent on, ends on the same moment" {
  var sent = CaptionedSkit.from_code(sample_skit) else panic("it's unreadable")
  sent.skit.cut(:start_here, 47)
  opened = CaptionedSkit.from_code(sent.code()) else panic("it's unreadable")
  var reel = Reel(opened.skit)
  while not reel.is_at_end() { reel.advance() }

  expect opened.skit.tick_at(0) == 47 and opened.skit.tenths() == 22
  expect Pose { scene: reel.scene, caption: opened.caption }.code() == sample_last_face
}
