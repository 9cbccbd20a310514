// What follows the # in a pose's link.
import ./poses { Pose }

pub fn of(pose: Pose) -> Text { pose.code() }

pub fn read(link: Str) -> Pose? { Pose.from_code(link) }

// However much a link has lost from its end, it isn't taken for a pose.
pub proof fn is_refused_if_cut_short(pose: Pose, cut: Str) {
  claim if of(pose).starts_with(cut) and cut.size < of(pose).size { read(cut) is none }
}
