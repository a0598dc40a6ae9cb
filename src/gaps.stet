// Joins up the short gaps in a voice. A brief consonant, such as a rasped "r", costs it a few
// frames, and it goes on from about the same pitch.

// A short gap has up to this many frames, and the pitch moves by less than this across it.
const most_frames = 4
const least_leap_cents = 600

// The numbers of the voiced frames on each side of a gap, and the pitch on the straight line
// between them at one of its frames.
pub data Join { before: Size, after: Size, pitch: Int }

// Frame n is between voiced frames a and b, and so are up to three others. None of them is voiced,
// and the pitch moves by less than 600 cents.
pub spec fn is_in_short_gap(pitches: [u16?], a: Int, n: Int, b: Int) -> Bool {
  0 <= a < n < b < pitches.size
    and b - a <= 5
    and pitches[a] is some(p)
    and pitches[b] is some(q)
    and (Int(q) - Int(p)).abs() < 600
    and every i in a + 1..b { pitches[i] is none }
}

// Returns none unless frame n is in a short gap.
pub fn join(pitches: [u16?], n: Size) -> Join? {
  proved require n < pitches.size
  claim every a: Int {
    every b: Int {
      is_in_short_gap(pitches, a, n, b)
        == (result is some(found) and found.before == a and found.after == b)
    }
  }

  claim if result is some(found) {
    (p, q) = (Int(pitches[found.before] else 0), Int(pitches[found.after] else 0))
    is_in_short_gap(pitches, found.before, n, found.after)
      and found.pitch == p + ((q - p) * (n - found.before)).floor_div(found.after - found.before)
      and min(p, q) <= found.pitch <= max(p, q)
  }

  if pitches[n] is not none { return none }

  first = max(n - most_frames, 0)
  before = first + try pitches[first..n].find_last_where(found => found is not none)
  ahead = pitches[before + 1..].first_items(most_frames + 1)
  after = before + 1 + try ahead.find_where(found => found is not none)

  from = Int(pitches[before] else panic("the frame before a gap is voiced"))
  to = Int(pitches[after] else panic("the frame after a gap is voiced"))
  if (to - from).abs() >= least_leap_cents { return none }
  Join { before, after, pitch: from + ((to - from) * (n - before)).floor_div(after - before) }
}
