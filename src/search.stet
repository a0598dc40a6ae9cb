// Finds the candidates of a range of frames. The frames that aren't silent are gathered into
// groups. Just the parts of the band under a group are filtered, and its hops are packed into
// batches.
import ./band { Band }
import ./candidates { Finder, Options }
import ./frames { SampleRate }
import ./lookahead { Lookahead }
import ./rows { lanes }
import ./scores { Hop, Scorer, zeros }
import ./settings { Settings }
import ./silence { is_in_silence }

// A group has up to this many hops, so that its part of the band stays in the cache.
const group_hops = 8 * lanes

// Where to look in a recording's band. The window and the lags count the band's samples.
pub type Search {
  pub readonly rate: SampleRate,
  settings: Settings,
  // How far to look on each side of a frame, to tell whether it's silent.
  pub readonly reach: Size,
  band: Band,
  window: Size,
  longest_lag: Size,
  whole_hops: Size,
}

pub fn Search.new(rate: SampleRate, settings: Settings) -> Search {
  band = Band.new(rate, settings.floor_hz, settings.ceiling_hz)
  longest_period = rate.ceil_div(settings.floor_hz * band.stride)

  // A period and a half always holds a whole pulse.
  window = (longest_period * 3 / 2).round_up(16)
  whole_hops = window * band.stride * frames.per_second / rate
  Search {
    rate,
    settings,
    // Each side is a whole period of the lowest pitch, so a voice has a pulse in both.
    reach: rate.ceil_div(settings.floor_hz),
    band,
    window,
    // A dip needs a score on each side of it.
    longest_lag: longest_period + 1,
    // With too many, each window is one long head, and shares nothing.
    whole_hops: if whole_hops <= scores.most_hops { whole_hops } else { 0 },
  }
}

// A frame's span is the samples of the band that are compared for it.
fn Search.span_size(self) -> Size { @window + @longest_lag }

fn Search.span_start(self, frame: Int) -> Int {
  frames.position(frame, @rate).floor_div(@band.stride) - @span_size() / 2
}

// The range of the frames whose spans are inside a band of this size.
fn Search.frames_that_fit(self, band_size: Size) -> (Size, Size) {
  first_center = @span_size() / 2
  end_center = max(band_size - @span_size() + first_center + 1, 0)
  (
    frames.count_before(first_center * @band.stride, @rate),
    frames.count_before(end_center * @band.stride, @rate),
  )
}

// Hop n starts at frame n's span. It's wanted if it ends the window of a frame that isn't silent,
// and otherwise it only leads up to one that does.
data Member { number: Size, is_wanted: Bool }

// A group, and the buffers that it leaves for the next to use again.
data Group {
  scorer: Scorer,
  finder: Finder,
  members: List<Member> = [],
  // The band under each run of members, and where each one's hop is in that.
  kept: List<i16> = [],
  hops: List<Hop> = [],
  scratch: band.Scratch = band.Scratch {},
}

// Whether the frame is in a silent stretch, which must never get a candidate.
pub spec fn Search.is_silent(self, samples: [i16], silence_swing: u16, frame: Int) -> Bool {
  is_in_silence(samples, (frame * @rate) / frames.per_second, 2 * @reach, silence_swing)
}

// Returns the candidates of every frame. Each core takes a part of the recording at a time.
pub fn Search.find_all(self, samples: [i16], silence_swing: u16) -> List<Options> {
  claim result.size == frames.count_before(samples.size, @rate)
  claim every n, options in result {
    if @is_silent(samples, silence_swing, n) { options == candidates.no_options }
  }

  count = frames.count_before(samples.size, @rate)
  var found = List.filled(count, candidates.no_options)

  // A part's hops fill whole batches if none of its frames is silent.
  size = (count / 16).clamp(2 * lanes, 2048).round_up(lanes) - @whole_hops
  found.parallel_chunks(size, (first, edit part) => @find(samples, silence_swing, first, edit part))
  found
}

// Fills in `out` for the frames that start at number `first`. A silent frame's item is left alone.
pub fn Search.find(self, samples: [i16], silence_swing: u16, first: Size, edit out: [Options]) {
  claim every n, options in out {
    if @is_silent(samples, silence_swing, first + n) { options == (old out)[n] }
  }

  (first_fit, end_fit) = @frames_that_fit(@band.size(samples))
  end = min(first + out.size, end_fit)
  var ahead = Lookahead { samples, at: frames.position(first, @rate) - @reach }
  var frame = @next_sound(samples, edit ahead, silence_swing, max(first, first_fit), end)
  if frame >= end { return }

  var group = Group {
    scorer: Scorer.new(@window, @longest_lag, @whole_hops),
    finder: Finder.new(F64(@rate) / F64(@band.stride), @settings.floor_hz, @settings.ceiling_hz),
  }

  while frame < end {
    // A frame needs the hops of its window, apart from those that the frame before has added.
    group.members.clear()
    var next_hop = frame
    while frame < end {
      invariant frame >= end or not @is_silent(samples, silence_swing, frame)
      invariant every member in group.members {
        not (member.is_wanted and @is_silent(samples, silence_swing, member.number - @whole_hops))
      }

      (from, last) = (max(next_hop, frame), frame + @whole_hops)
      if group.members.size + last - from >= group_hops { break }
      for number in from..last + 1 {
        group.members.push(Member { number, is_wanted: number == last })
      }

      (next_hop, frame) =
        (last + 1, @next_sound(samples, edit ahead, silence_swing, frame + 1, end))
    }

    @filter_runs(samples, edit group)

    // Later samples are fetched while this group is scored, far enough ahead to cover a pause.
    for batch in 0..group.members.size by lanes {
      ahead.end = frames.position(min(frame + 2 * group_hops + batch, end), @rate)
      @find_in_batch(edit group, batch, edit ahead, silence_swing, first, edit out)
    }
  }
}

// The first frame in `from..end` that isn't silent, or else `end`.
fn Search.next_sound(
  self,
  samples: [i16],
  edit ahead: Lookahead,
  silence_swing: u16,
  from: Size,
  end: Size,
) -> Size {
  claim result == end or not @is_silent(samples, silence_swing, result)

  for frame in from..end {
    ahead.catch_up(frames.position(min(frame + 3, end), @rate) + @reach)
    if silence.is_sound(samples, frames.position(frame, @rate), @reach, silence_swing) {
      return frame
    }
  }

  end
}

// Filters the band under each run of consecutive members, and works out their hops.
fn Search.filter_runs(self, samples: [i16], edit group: Group) {
  group.hops.clear()
  var used = 0
  while group.members.get(group.hops.size) is some(member) {
    from = @span_start(member.number)
    var number = member.number, start = from
    while group.members.get(group.hops.size)?.number == number {
      next = @span_start(number + 1)
      head = @window - (start - @span_start(number - @whole_hops))
      size = if @whole_hops == 0 { head } else { next - start }
      group.hops.push(Hop { start: used + start - from, head, size })
      (number, start) = (number + 1, next)
    }

    // A run's last hop is wanted, so the run ends with that frame's span. No hop is longer than a
    // window, which bounds how far past it the scorer reads.
    size = @span_start(number - 1 - @whole_hops) + @span_size() - from
    group.kept.grow_to(used + size + @window + scores.overrun, 0)
    @band.fill(samples, from, edit group.kept[used..used + size], edit group.scratch)
    used += size
  }
}

// Fills in `out` for the wanted members among the sixteen from number `batch` on.
fn Search.find_in_batch(
  self,
  edit group: Group,
  batch: Size,
  edit ahead: Lookahead,
  silence_swing: u16,
  first: Size,
  edit out: [Options],
) {
  claim every n, options in out {
    options == (old out)[n]
      or group.members.has(Member { number: first + n + @whole_hops, is_wanted: true })
  }

  members = group.members[batch..].first_items(lanes)
  var hops = [group.hops[batch]; lanes], wanted: u16 = 0
  for k, member in members {
    hops[k] = group.hops[batch + k]
    if not member.is_wanted { continue }

    // An "s" is loud, but may leave nothing in the band except the room's hum.
    span = group.kept[group.hops[batch + k - @whole_hops].start..][..@span_size()]
    if silence.is_above(span, silence_swing / 2) { wanted |= 1 << k }
  }

  group.scorer.load(group.kept, hops)
  scan_batch(edit group.scorer, edit group.finder, wanted, edit ahead)
  found = group.finder.finish()
  for k, member in members {
    invariant every n, options in out {
      options == (old out)[n]
        or group.members.has(Member { number: first + n + @whole_hops, is_wanted: true })
    }

    if not member.is_wanted { continue }
    var options = candidates.no_options
    for rank in 0..candidates.most_candidates { options[rank] = found[rank][k] }
    out[member.number - @whole_hops - first] = options
  }
}

// Gives the finder every score of the batch that the scorer has loaded.
simd fn scan_batch(
  edit scorer: Scorer,
  edit finder: Finder,
  wanted: u16,
  edit lookahead: Lookahead,
) {
  proved require scorer.is_ready()

  var squares = zeros, tile = [zeros; scores.tile_lags], ahead = lookahead
  for number in 0..scorer.tile_count() {
    invariant scorer.has_reached(number, squares)

    scorer.score_tile(number, edit squares, edit tile, edit ahead)
    finder.scan(scorer.first_lag(number), tile, wanted)
  }

  lookahead = ahead
}
