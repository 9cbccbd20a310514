// Names the expression that a reading of the pools amounts to.
import ./reading { Feature, Reading }

pub table Mood  | label: Str      | remark: Str {
  deadpan       | "Deadpan"       | "This is my excited face."
  skeptical     | "Skeptical"     | "Go on."
  astonished    | "Astonished"    | "Well. I never."
  worried       | "Worried"       | "Did I leave the stove on?"
  furious       | "Furious"       | "I shall be writing a letter."
  scheming      | "Scheming"      | "All according to plan."
  baffled       | "Baffled"       | "I have several questions."
  weary         | "Weary"         | "This could have been an email."
  delighted     | "Delighted"     | "I can barely contain myself."
  glum          | "Glum"          | "It was my last biscuit."
  single_minded | "Single-minded" | "One is plenty."
  robbed        | "Robbed"        | "I came in with two."
  bereft        | "Bereft"        | "I was using those."
  shaven        | "Shaven"        | "There appears to be a draft."
}

pub fn Mood.forbids_smiling(self) -> Bool { self is :furious | :worried | :weary }

// Anything less than these goes unnoticed.
const clear_lift = 6
const clear_slant = 6

pub fn of(face: Reading) -> Mood {
  claim (result == :bereft) == (face.left_brow is none and face.right_brow is none)
  claim (result == :robbed) == ((face.left_brow is none) != (face.right_brow is none))
  claim if result == :astonished {
    every brow in brows(face) { brow.lift > 0 }
  }

  claim if result == :weary {
    every brow in brows(face) { brow.lift < 0 }
  }

  claim if result == :worried {
    every brow in brows(face) { brow.slant > 0 }
  }

  claim if result is :furious | :scheming {
    every brow in brows(face) { brow.slant < 0 }
  }

  claim if result == :scheming {
    every brow in brows(face) { brow.lift > 0 }
  }

  claim if result == :furious {
    any brow in brows(face) { brow.lift <= 0 }
  }

  claim if result == :skeptical { brows(face) is [left, right] and left.lift != right.lift }
  claim if result == :baffled { brows(face) is [left, right] and left.slant != right.slant }
  claim if result == :single_minded { face.brows_meet }
  claim if result == :shaven { face.left_mustache is none and face.right_mustache is none }
  claim if result == :glum {
    droop_of(face.left_mustache) + droop_of(face.right_mustache) > 0
  }

  claim if result == :delighted {
    droop_of(face.left_mustache) + droop_of(face.right_mustache) < 0
  }

  // He never keeps a straight face while a brow's height or slant is plainly off.
  claim if result == :deadpan {
    every brow in brows(face) { -12 < brow.lift < 12 and -12 < brow.slant < 12 }
  }

  match (face.left_brow, face.right_brow) {
    (none, none) => :bereft
    (some(left), some(right)) => of_brows(left, right, face.brows_meet) else of_mustache(face)
    else => :robbed
  }
}

spec fn brows(face: Reading) -> [Feature] {
  if (face.left_brow, face.right_brow) is (some(left), some(right)) { [left, right] } else { [] }
}

spec fn droop_of(half: Feature?) -> Int { half?.slant else 0 }

fn of_brows(left: Feature, right: Feature, do_meet: Bool) -> Mood? {
  (lowest, highest) = (min(left.lift, right.lift), max(left.lift, right.lift))
  (sternest, softest) = (min(left.slant, right.slant), max(left.slant, right.slant))
  if softest <= -clear_slant {
    return if lowest > 0 { :scheming } else { :furious }
  }

  if sternest >= clear_slant { return :worried }
  if do_meet { return :single_minded }
  if highest - lowest >= clear_lift { return :skeptical }
  if lowest >= clear_lift { return :astonished }
  if highest <= -clear_lift { return :weary }
  if softest - sternest > clear_slant { return :baffled }
  none
}

fn of_mustache(face: Reading) -> Mood {
  if face.left_mustache is none and face.right_mustache is none { return :shaven }
  droop = (face.left_mustache?.slant else 0) + (face.right_mustache?.slant else 0)
  if droop >= 2 * clear_slant { return :glum }
  if droop <= -2 * clear_slant { :delighted } else { :deadpan }
}

// The claims above would allow a mood that never shows. These say what's enough for each.
pub proof fn notices_the_brows(face: Reading, left: Feature, right: Feature) {
  require face.left_brow == left and face.right_brow == right

  spec is_level = left.slant.abs() < 6 and right.slant.abs() < 6
  spec are_apart = not face.brows_meet
  spec are_even = (left.lift - right.lift).abs() < 6
  claim if left.slant >= 6 and right.slant >= 6 { of(face) == :worried }
  claim if left.slant <= -6 and right.slant <= -6 { of(face) is :furious | :scheming }
  claim if is_level and face.brows_meet { of(face) == :single_minded }
  claim if is_level and are_apart and not are_even { of(face) == :skeptical }
  claim if is_level and are_apart and are_even {
    (of(face) == :astonished) == (left.lift >= 6 and right.lift >= 6)
      and (of(face) == :weary) == (left.lift <= -6 and right.lift <= -6)
  }

  claim if are_apart and are_even and left.lift.abs() < 6 and left.slant > 3 and right.slant < -3 {
    of(face) == :baffled
  }
}

pub proof fn notices_the_mustache(face: Reading) {
  require not face.brows_meet and brows(face).size == 2
  require every brow in brows(face) { brow.lift.abs() <= 2 and brow.slant.abs() <= 3 }

  spec droop = droop_of(face.left_mustache) + droop_of(face.right_mustache)
  spec is_bare = face.left_mustache is none and face.right_mustache is none
  claim (of(face) == :shaven) == is_bare
  claim (of(face) == :glum) == (droop >= 12)
  claim (of(face) == :delighted) == (droop <= -12)
  claim (of(face) == :deadpan) == (not is_bare and -12 < droop < 12)
}

// A face in a mirror has the same mood.
pub proof fn favors_neither_side(face: Reading) {
  spec mirrored = Reading {
    ..face,
    left_brow: face.right_brow,
    right_brow: face.left_brow,
    left_mustache: face.right_mustache,
    right_mustache: face.left_mustache,
  }

  claim of(mirrored) == of(face)
}
