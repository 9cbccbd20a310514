// Decides when the liquid has settled, so that the page can stop working on it.
import ./stage { Point }

const seconds_to_settle = 10.0

pub type Watch { seconds_still: F64 = 0.0 }

pub fn Watch.new() -> Watch { Watch {} }

pub fn Watch.has_settled(self) -> Bool { @seconds_still >= seconds_to_settle }

pub fn Watch.restart(edit self) { @seconds_still = 0.0 }

// Takes in where the drops are, `seconds` after it last looked.
pub fn Watch.observe(edit self, _drops: [Point], seconds: F64) { @seconds_still += seconds }
