// What follows the # in a pose's link: "pose.", the pose's code, a dot and a checksum. A code alone
// won't do, since one that has lost its end reads as a pose with a shorter caption.
import crc { crc32 }
import ./poses { Pose }

const prefix = "pose."

pub fn of(pose: Pose) -> Text { link_for(pose.code()) }

fn link_for(code: Str) -> Text { "{prefix}{code}.{crc32(0, code).hex(8)}" }

pub fn read(link: Str) -> Pose? {
  // The first links were bare codes, and people still have them.
  rest = link.strip_prefix(prefix) else return Pose.from_code(link)
  code = rest.cut('.').0
  if link == link_for(code) { Pose.from_code(code) } else { none }
}

// However much a link has lost from its end, it isn't taken for a pose.
pub proof fn is_refused_if_cut_short(pose: Pose, cut: Str) {
  claim if of(pose).starts_with(cut) and cut.size < of(pose).size { read(cut) is none }
}

// A whole link reads just as its code does, so what's proved of a code holds for it too.
pub proof fn is_read_if_whole(pose: Pose) {
  claim identical(read(of(pose)), Pose.from_code(pose.code()))
}
