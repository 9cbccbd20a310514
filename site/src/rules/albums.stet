// The album as one tab has it. That's what the browser has stored, which any tab may change, with
// this tab's changes that the browser hasn't taken yet.

// `codes` and `stored` are newest first. `touched` has those that this tab has saved or deleted
// since the two last agreed.
pub type Album { pub readonly codes: List<Text>, stored: List<Text>, touched: List<Text> = [] }
  claim every code: Text { @touched.has(code) or @codes.has(code) == @stored.has(code) }

pub fn Album.new(stored: [Text]) -> Album { Album { codes: stored, stored } }

pub fn Album.is_saved(self) -> Bool { @codes == @stored }

// One that's already in the album moves, and isn't added twice.
pub fn Album.put_at(edit self, place: Size, code: Text) {
  claim every other: Text {
    @codes.has(other) == (other == code or old @codes.has(other))
  }

  @delete(code)
  @codes.insert(min(place, @codes.size), code)
}

pub fn Album.delete(edit self, code: Text) {
  claim every other: Text {
    @codes.has(other) == (other != code and old @codes.has(other))
  }

  @codes.retain(other => other != code)
  @touched.push(code)
}

// Takes in what the browser has stored now.
pub fn Album.take_in(edit self, newer: [Text]) {
  // What another tab has saved is there, what it has deleted is gone, and nothing else comes or
  // goes.
  claim every code: Text {
    is_news = newer.has(code) != old @stored.has(code)
    @codes.has(code) == if is_news { newer.has(code) } else { old @codes.has(code) }
  }

  touched = @touched.filter(code => newer.has(code) == @stored.has(code))
  var merged = newer.filter(code => not touched.has(code))
  for place, code in @codes {
    invariant every other: Text {
      merged.has(other)
        == if touched.has(other) { @codes[..place].has(other) } else { newer.has(other) }
    }

    if touched.has(code) { merged.insert(min(place, merged.size), code) }
  }

  self = if merged == newer {
    Album(newer)
  } else {
    Album { codes: merged, stored: newer, touched }
  }
}
