// Finds the candidates of a range of frames in one view of a recording, which is either its band or
// its pulses. The frames that aren't silent are gathered into groups. Just the parts of the view
// under a group are filtered, and its hops are packed into batches.
part proofs/search

import parallel
import ./band { Band, Hertz }
import ./candidates { Finder, Keys, Options, Range }
import ./cents
import ./dips
import ./flattening { Flattener }
import ./frames { SampleRate }
import ./hum
import ./lookahead { Lookahead }
import ./rows { lanes }
import ./scores { Batch, Hop, Scorer, zeros }
import ./settings { Settings }
import ./silence
import ./sums
import ./views { View }

// A group has up to this many hops, so that its part of the view stays in the cache.
const group_hops = 8 * lanes

const lowest_voice_hz = 50

// A window lasts this many quarters of the longest period that's searched. In the band that's a
// period and a half, which always holds a whole pulse. The pulses are searched further down, so
// fewer quarters give them as long a window: at the default floor, both last 25 ms.
const band_quarters = 6
const pulses_quarters = 5

// Where to look in a view. The window and the lags count the view's samples.
pub type Search {
  pub readonly rate: SampleRate,
  pub readonly range: Range,
  // The shortest stretch that counts as silence.
  pub readonly reach: Size,
  view: View,
  window: Size,
  longest_lag: Size,
  whole_hops: Size,
}
  claim 1 <= @window < 1 << 16 and @longest_lag < 1 << 15 and @reach < 1 << 32
  claim @whole_hops <= scores.most_hops and @rate >= frames.per_second * @view.stride
  claim @whole_hops == 0
    or @whole_hops * @rate <= @window * @view.stride * frames.per_second < (@whole_hops + 1) * @rate

pub fn Search.of_band(rate: SampleRate, settings: Settings) -> Search {
  // The lags go past the period of the lowest pitch, and a window holds a whole one.
  claim min(result.longest_lag - 1, result.window) * result.view.stride * settings.floor_hz >= rate

  // The other claims take the range from here, and the rate that turns a lag into a pitch.
  claim result.range.lowest == cents.from_hz(F64(settings.floor_hz))
  claim result.range.highest == cents.from_hz(F64(settings.ceiling_hz))
  claim identical(result.range.band_rate, F64(rate) / F64(result.view.stride))

  band = Band.new(rate, settings.floor_hz, settings.ceiling_hz)
  Search.of_view(View.of_band(band), rate, settings, settings.floor_hz, band_quarters)
}

// The same search, of the pulses that are left when the formants are taken out. It goes on for an
// octave below the floor, as far as a voice can go, so that one which is down there is known.
pub fn Search.of_pulses(rate: SampleRate, settings: Settings) -> Search {
  claim result.rate == rate
  claim identical(result.range.band_rate, F64(rate) / F64(result.view.stride))

  band = Band.new(rate, settings.floor_hz, settings.ceiling_hz)
  view = View.of_pulses(Flattener.new(band, rate))
  floor = max(settings.floor_hz / 2, min(settings.floor_hz, lowest_voice_hz))
  Search.of_view(view, rate, settings, floor, pulses_quarters)
}

// It looks for pitches down to `floor`, in windows of this many quarters of that pitch's period.
inline fn Search.of_view(
  view: View,
  rate: SampleRate,
  settings: Settings,
  floor: Hertz,
  quarters: Size,
) -> Search {
  proved require 4 <= quarters <= 6
  proved require frames.per_second * view.stride <= rate < 640_000 * view.stride

  longest_period = rate.ceil_div(floor * view.stride)
  window = (longest_period * quarters / 4).round_up(16)
  whole_hops = window * view.stride * frames.per_second / rate
  Search {
    rate,
    range: Range.new(F64(rate) / F64(view.stride), floor, settings.ceiling_hz),
    // That's a whole period of the lowest pitch, so a voice always has a pulse in it.
    reach: rate.ceil_div(settings.floor_hz),
    view,
    window,
    // A dip needs a score on each side of it.
    longest_lag: longest_period + 1,
    // With too many, each window is one long head, and shares nothing.
    whole_hops: if whole_hops <= scores.most_hops { whole_hops } else { 0 },
  }
}

// A frame's span is the samples of the view that are compared for it.
fn Search.span_size(self) -> Size { @window + @longest_lag }

fn Search.span_start(self, frame: Int) -> Int {
  proved require -scores.most_hops <= frame <= @last_frame()
  claim result == @start_of(frame)

  frames.position(frame, @rate).floor_div(@view.stride) - @span_size() / 2
}

spec fn Search.start_of(self, frame: Int) -> Int {
  opaque

  (frame * @rate).floor_div(frames.per_second).floor_div(@view.stride)
    - (@window + @longest_lag) / 2
}

spec fn Search.span_of(self, samples: [i16], frame: Int) -> [i16] {
  opaque

  claim result.size == @window + @longest_lag
  claim every at, sample in result { sample == @view.sample(samples, @start_of(frame) + at) }

  range_list(0, @window + @longest_lag).map(at => i16(@view.sample(samples, @start_of(frame) + at)))
}

spec fn Search.fits(self, view_size: Int, frame: Int) -> Bool {
  0 <= @start_of(frame) <= view_size - @window - @longest_lag
}

// A frame is searched if its span is inside the view, and it isn't in silence.
pub spec fn Search.is_searched(self, samples: [i16], silence_swing: u16, frame: Int) -> Bool {
  @fits(samples.size.ceil_div(@view.stride), frame) and @is_sound(samples, silence_swing, frame)
}

spec fn Search.is_sound(self, samples: [i16], silence_swing: u16, frame: Int) -> Bool {
  opaque

  not silence.is_in_silence(samples, frame * @rate / frames.per_second, @reach, silence_swing)
}

// The candidates of a frame that's searched are those of the plain scores of its span. In the band,
// a faint span has none, or has them at a higher cost.
pub spec fn Search.options_in(self, samples: [i16], silence_swing: u16, frame: Int) -> Options {
  opaque

  claim dips.are_valid(result, @range)

  span = @span_of(samples, frame)
  if @is_too_faint(span, silence_swing) { return candidates.no_options }
  @doubted(dips.options_of(sums.scores_of(span, @window), @range), span, silence_swing)
}

spec fn Search.is_too_faint(self, span: [i16], silence_swing: u16) -> Bool {
  @view.is_band() and silence.swing_of(span) <= silence_swing / 2
}

inline fn Search.doubted(self, options: Options, span: [i16], silence_swing: u16) -> Options {
  require span.size == @span_size()

  if not @view.is_band() { return options }
  hum.doubted(options, span[@longest_lag / 2..][..@window], silence_swing)
}

// The range of the frames whose spans are inside a view of this size.
fn Search.frames_that_fit(self, view_size: Size) -> (Size, Size) {
  proved require view_size * @view.stride < (1 << 48) + @view.stride
  claim every frame: Size { (result.0 <= frame < result.1) == @fits(view_size, frame) } by {
    compare_start(self, frame, 0)
  }

  first_center = @span_size() / 2
  end_center = max(view_size - @span_size() + first_center + 1, 0)
  (
    frames.count_before(first_center * @view.stride, @rate),
    frames.count_before(end_center * @view.stride, @rate),
  )
}

// Hop n starts at frame n's span. It's wanted if it ends the window of a frame that isn't silent,
// and otherwise it only leads up to one that does.
data Member { number: Size, is_wanted: Bool }

// A group, and the buffers that it leaves for the next to use again.
data Group {
  scorer: Scorer,
  finder: Finder,
  members: List<Member> = [],
  // The view's samples under each run of members, and where each one's hop is in those.
  kept: List<i16> = [],
  hops: List<Hop> = [],
  scratch: flattening.Scratch = flattening.Scratch {},
}

pub spec fn Search.options_of(self, samples: [i16], silence_swing: u16) -> [Options] {
  opaque

  claim result.size == (samples.size * frames.per_second).ceil_div(@rate)
  claim every n, options in result { options == @options_at(samples, silence_swing, n) }

  range_list(0, (samples.size * frames.per_second).ceil_div(@rate))
    .map(n => @options_at(samples, silence_swing, n))
}

spec fn Search.options_at(self, samples: [i16], silence_swing: u16, frame: Int) -> Options {
  if @is_searched(samples, silence_swing, frame) {
    @options_in(samples, silence_swing, frame)
  } else {
    candidates.no_options
  }
}

// Returns the candidates of every frame, and whether it was searched. Each core takes a part of the
// recording at a time.
pub fn Search.find_all(self, samples: [i16], silence_swing: u16) -> (List<Options>, List<Bool>) {
  claim result.0 == @options_of(samples, silence_swing) and result.1.size == result.0.size
  claim every n, mark in result.1 { mark == @is_searched(samples, silence_swing, n) }

  count = frames.count_before(samples.size, @rate)
  var found = List.filled(count, candidates.no_options), searched = List.filled(count, false)

  // A part's hops fill whole batches if none of its frames is silent.
  size = (count / 16).clamp(2 * lanes, 2048).round_up(lanes) - @whole_hops
  parallel.each_index(count.ceil_div(size), part => {
    invariant found.size == count and every n, options in found {
      options
        == if n < part * size {
          @options_at(samples, silence_swing, n)
        } else {
          candidates.no_options
        }
    }

    // The marks keep step with the candidates.
    invariant searched.size == count and every n, mark in searched {
      mark == (n < part * size and @is_searched(samples, silence_swing, n))
    }

    @find(
      samples,
      silence_swing,
      part * size,
      edit found.chunk_up_to(part, size),
      edit searched.chunk_up_to(part, size),
    )
  })

  (found, searched)
}

// Fills in `out` for the frames that start at number `first`, and marks them in `searched`. A
// silent frame's items are left alone.
pub fn Search.find(
  self,
  samples: [i16],
  silence_swing: u16,
  first: Size,
  edit out: [Options],
  edit searched: [Bool],
) {
  require searched.size == out.size
  proved require (first + out.size - 1) * @rate < frames.per_second * samples.size
  claim @has_found(samples, silence_swing, first, first + out.size, old out, out)
  claim @has_marked(samples, silence_swing, first, first + out.size, old searched, searched)

  (first_fit, end_fit) = @frames_that_fit(@view.size(samples))
  end = min(first + out.size, end_fit)
  var ahead = Lookahead { samples, at: frames.position(first, @rate) - @reach }
  var frame = @next_sound(samples, edit ahead, silence_swing, max(first, first_fit), end)
  if frame >= end { return }

  var group = Group {
    scorer: Scorer.new(@window, @longest_lag, @whole_hops),
    finder: Finder.new(@range),
  }

  while frame < end {
    invariant @owns(group) and max(first, first_fit) <= frame <= end
    invariant @has_found(samples, silence_swing, first, frame, old out, out)
    invariant @has_marked(samples, silence_swing, first, frame, old searched, searched)
    decreases end - frame

    spec (from, before) = (frame, out)
    frame = @gather(samples, edit ahead, silence_swing, frame, end, edit group.members)
    proof members_can_be_filtered(self, samples, group.members, from, frame)
    mark_wanted(group.members, first + @whole_hops, edit searched)
    @filter_runs(samples, edit group)

    // Later samples are fetched while this group is scored, far enough ahead to cover a pause.
    spec (members, kept, hops) = (group.members, group.kept, group.hops)
    for number in 0..group.members.size.ceil_div(lanes) {
      invariant @has_filled(
        samples,
        silence_swing,
        first,
        members.first_items(number * lanes),
        before,
        out,
      )

      batch = number * lanes
      ahead.end = frames.position(min(frame + 2 * group_hops + batch, end), @rate)
      @find_in_batch(
        edit group,
        batch,
        edit ahead,
        silence_swing,
        first,
        edit out,
        proof_only(samples),
      )
    }
  }
}

// Makes a group of the frames from number `start` on that aren't silent. Returns the first that
// there wasn't room for, or else `end`.
fn Search.gather(
  self,
  samples: [i16],
  edit ahead: Lookahead,
  silence_swing: u16,
  start: Size,
  end: Size,
  edit members: List<Member>,
) -> Size {
  proved require start < end and (end - 1) * @rate < frames.per_second * samples.size
  proved require @is_sound(samples, silence_swing, start)
  claim start < result <= end and (result == end or @is_sound(samples, silence_swing, result))
  claim are_runs(members, @whole_hops)
  claim every member in members { start <= member.number < result + @whole_hops }
  claim every frame in start..result {
    @is_sound(samples, silence_swing, frame) == wants(members, frame + @whole_hops)
  }

  // A frame needs the hops of its window, apart from those that the frame before has added.
  members.clear()
  var frame = start, next_hop = start
  while frame < end {
    invariant start <= frame <= end and (frame == end or @is_sound(samples, silence_swing, frame))

    decreases end - frame

    (from, last) = (max(next_hop, frame), frame + @whole_hops)
    if members.size + last - from >= group_hops { break }
    add_members(edit members, from, last, proof_only(@whole_hops))
    (next_hop, frame) = (last + 1, @next_sound(samples, edit ahead, silence_swing, frame + 1, end))
  }

  frame
}

// Adds the hops in `from..=last`, of which the last is wanted.
inline fn add_members(
  edit members: List<Member>,
  from: Size,
  last: Size,
  whole_hops: ProofOnly<Int>,
) {
  proved require are_runs(members, whole_hops) and last - whole_hops <= from <= last < 1 << 50
  proved require from == last - whole_hops
    or (members.size > 0 and members[members.size - 1].number == from - 1)
  claim members.size == (old members).size + last + 1 - from and (old members).is_prefix_of(members)
  claim every at in (old members).size..members.size {
    members[at].number == from + at - (old members).size
  }

  claim are_runs(members, whole_hops)
  claim every number: Size {
    wants(members, number) == (number == last or wants(old members, number))
  }

  for number in from..last + 1 { members.push(Member { number, is_wanted: number == last }) }
}

// Marks the wanted members, in a list whose first item is for hop number `first`.
fn mark_wanted(members: [Member], first: Int, edit marks: [Bool]) {
  proved require every member in members {
    if member.is_wanted { first <= member.number < first + marks.size }
  }

  claim every n, mark in marks { mark == ((old marks)[n] or wants(members, first + n)) }

  for member in members {
    if member.is_wanted { marks[member.number - first] = true }
  }
}

// The first frame in `from..end` that isn't silent, or else `end`.
fn Search.next_sound(
  self,
  samples: [i16],
  edit ahead: Lookahead,
  silence_swing: u16,
  from: Size,
  end: Size,
) -> Size {
  proved require (end - 1) * @rate < frames.per_second * samples.size
  claim result == end or (from <= result < end and @is_sound(samples, silence_swing, result))
  claim every frame in from..result { not @is_sound(samples, silence_swing, frame) }

  for frame in from..end {
    ahead.catch_up(frames.position(min(frame + 3, end), @rate) + @reach)
    if silence.is_sound(samples, frames.position(frame, @rate), @reach, silence_swing) {
      return frame
    }
  }

  end
}

// Filters the view under each run of consecutive members, and works out their hops.
fn Search.filter_runs(self, samples: [i16], edit group: Group) {
  proved require @can_filter(samples, group.members)
  claim group.hops.size == group.members.size
  claim @are_laid_out(samples, group.members, group.hops, group.kept, group.kept.size)

  group.hops.clear()
  var used: Size = 0
  while group.hops.size < group.members.size {
    invariant used <= group.kept.size
      and @are_laid_out(samples, group.members, group.hops, group.kept, used)
    decreases group.members.size - group.hops.size

    spec (hops_before, kept_before) = (group.hops, group.kept)
    from = @span_start(group.members[group.hops.size].number)
    last = @add_run(group.members, used - from, edit group.hops)

    // A run's last hop is wanted, so the run ends with that frame's span. No hop is longer than a
    // window, which bounds how far past it the scorer reads.
    proof run_has_a_frame(self, samples, group.members, hops_before.size, group.hops.size)
    size = @span_start(last - @whole_hops) + @span_size() - from
    group.kept.grow_to(used + size + @window + scores.overrun, 0)
    @view.fill(samples, from, edit group.kept[used..used + size], edit group.scratch)
    proof one_more_run(
      self, samples, group.members, hops_before, group.hops, kept_before, group.kept, used,
    )
    used += size
  }
}

// Adds the hops of the next run, moved along by `shift`. Returns the number of its last.
inline fn Search.add_run(self, members: [Member], shift: Int, edit hops: List<Hop>) -> Size {
  proved require hops.size < members.size
    and every member in members { member.number < @last_frame() }
  proved require 0 <= shift + @start_of(members[hops.size].number) <= 1 << 48
  claim (old hops).is_prefix_of(hops) and (old hops).size < hops.size <= members.size
  claim result == members[hops.size - 1].number and starts_run(members, hops.size)
  claim @is_run(members, hops, (old hops).size, shift)

  spec first = members[hops.size].number
  var number = members[hops.size].number, start = @span_start(number)
  while hops.size < members.size and members[hops.size].number == number {
    invariant number == first + hops.size - (old hops).size and start == @start_of(number)
    decreases members.size - hops.size

    proof { hop_is_sound(self, number) }

    next = @span_start(number + 1)
    head = @window - (start - @span_start(number - @whole_hops))
    size = if @whole_hops == 0 { head } else { next - start }
    hops.push(Hop { start: start + shift, head, size })
    (number, start) = (number + 1, next)
  }

  number - 1
}

// Fills in `out` for the wanted members among the sixteen from number `batch` on.
fn Search.find_in_batch(
  self,
  edit group: Group,
  batch: Size,
  edit ahead: Lookahead,
  silence_swing: u16,
  first: Size,
  edit out: [Options],
  samples: ProofOnly<List<i16>>,
) {
  proved require @can_score(samples, group, batch)
  proved require every member in group.members {
    if member.is_wanted { 0 <= member.number - @whole_hops - first < out.size }
  }

  claim @owns(group) and group.has_scored(batch)
  claim @has_filled(
    samples,
    silence_swing,
    first,
    group.members[batch..].first_items(lanes),
    old out,
    out,
  )

  audible = @audible_lanes(group, batch, silence_swing, samples)
  found = @score_batch(edit group, batch, audible, edit ahead, samples)
  members = group.members[batch..].first_items(lanes)
  prove every k, member in members {
    if member.is_wanted {
      @doubted(
        candidates.column(found, k),
        @span_of(samples, member.number - @whole_hops),
        silence_swing,
      ) == @options_in(samples, silence_swing, member.number - @whole_hops)
    }
  } by {
    unfold @options_in(samples, silence_swing, member.number - @whole_hops)
  }

  for k, member in members {
    invariant @has_filled(samples, silence_swing, first, members[..k], old out, out)

    if member.is_wanted {
      span = @span_in(group, batch + k, samples)
      out[member.number - @whole_hops - first] =
        @doubted(candidates.column(found, k), span, silence_swing)
    }
  }
}

// Returns a bit for each of the batch's wanted members, unless its span is too faint to search.
inline fn Search.audible_lanes(
  self,
  group: Group,
  batch: Size,
  silence_swing: u16,
  samples: ProofOnly<List<i16>>,
) -> u16 {
  proved require batch < group.members.size == group.hops.size
  proved require @are_laid_out(samples, group.members, group.hops, group.kept, group.kept.size)
  claim every k in 0..lanes {
    has_bit(result, k) == @is_audible(samples, silence_swing, group.members, batch + k)
  }

  var audible: u16 = 0
  for k, member in group.members[batch..].first_items(lanes) {
    invariant every j in 0..lanes {
      has_bit(audible, j)
        == (j < k and @is_audible(samples, silence_swing, group.members, batch + j))
    }

    if not member.is_wanted { continue }
    if not @view.is_band() or hum.is_audible(@span_in(group, batch + k, samples), silence_swing) {
      audible = with_bit(audible, k)
    }
  }

  audible
}

// Scores the sixteen members from number `batch` on, and returns the candidates of those that have
// a bit in `audible`.
inline fn Search.score_batch(
  self,
  edit group: Group,
  batch: Size,
  audible: u16,
  edit ahead: Lookahead,
  samples: ProofOnly<List<i16>>,
) -> [Keys; candidates.most_candidates] {
  proved require @can_score(samples, group, batch)
  proved require every k in 0..lanes {
    if has_bit(audible, k) {
      batch + k < group.members.size and group.members[batch + k].is_wanted
    }
  }

  claim @owns(group) and group.has_scored(batch)
  claim every k in 0..lanes {
    candidates.column(result, k)
      == if has_bit(audible, k) {
        span = @span_of(samples, group.members[batch + k].number - @whole_hops)
        dips.options_of(sums.scores_of(span, @window), @range)
      } else {
        candidates.no_options
      }
  }

  // Any lanes past the group's last hop repeat the batch's first.
  var hops = [group.hops[batch]; lanes]
  for k in 0..min(lanes, group.hops.size - batch) { hops[k] = group.hops[batch + k] }
  proof hops_can_be_loaded(self, samples, group.members, group.hops, group.kept, hops, batch)
  group.scorer.load(group.kept, hops)

  spec loaded = group.scorer.batch
  prove every k in 0..lanes {
    if has_bit(audible, k) {
      loaded.ends_window(k)
        and loaded.span(k) == @span_of(samples, group.members[batch + k].number - @whole_hops)
    }
  } by {
    wanted_ends_a_window(self, samples, group.members, group.hops, loaded, batch, k)
  }

  proof no_scores_offer_nothing(@range)
  candidates_of(edit group.scorer, edit group.finder, audible, edit ahead)
}

// The span of the frame whose window a wanted member ends.
inline fn Search.span_in(self, group: Group, at: Size, samples: ProofOnly<List<i16>>) -> [i16] {
  proved require at < group.hops.size
    and @are_laid_out(samples, group.members, group.hops, group.kept, group.kept.size)
    and group.members[at].is_wanted
  claim result == @span_of(samples, group.members[at].number - @whole_hops)

  group.kept[group.hops[at - @whole_hops].start..][..@span_size()]
}

inline fn with_bit(mask: u16, k: Size) -> u16 {
  require k < lanes
  claim every j in 0..lanes { has_bit(result, j) == (j == k or has_bit(mask, j)) }

  mask | (1 << k)
}

// Scores the batch that's loaded, and finds the candidates of its wanted lanes.
simd fn candidates_of(
  edit scorer: Scorer,
  edit finder: Finder,
  wanted: u16,
  edit lookahead: Lookahead,
) -> [Keys; candidates.most_candidates] {
  spec batch = (old scorer).batch

  proved require scorer.is_ready() and scorer.window < 1 << 16 and scorer.longest_lag < 1 << 15
  proved require finder.is_fresh()
  proved require every k in 0..lanes {
    if has_bit(wanted, k) {
      batch.ends_window(k) and batch.span(k).size == batch.window + batch.longest_lag
    }
  }

  claim scorer.is_finished() and scorer.batch == batch
  claim finder.is_fresh() and identical(finder.range, (old finder).range)
  claim every k in 0..lanes {
    candidates.column(result, k) == dips.options_of(scores_in(batch, wanted)[k], finder.range)
  }

  all: ProofOnly<candidates.Lists> = proof_only(scores_in(batch, wanted))
  proof candidates.starts_fresh(finder, all, scorer.first_lag(0))
  var squares = zeros, tile = [zeros; scores.tile_lags], ahead = lookahead
  for number in 0..scorer.tile_count() {
    scorer.score_tile(number, edit squares, edit tile, edit ahead)
    proof tile_has_plain_scores(batch, wanted, scorer.first_lag(number), tile)
    finder.scan(scorer.first_lag(number), tile, wanted, all)
  }

  lookahead = ahead
  finder.finish(all, proof_only(scorer.longest_lag + 1))
}

pub proof fn silence_is_not_searched(
  search: Search,
  samples: [i16],
  silence_swing: u16,
  frame: Size,
) {
  require frame * search.rate < frames.per_second * samples.size
  claim if silence.is_in_silence(
    samples,
    frame * search.rate / frames.per_second,
    search.reach,
    silence_swing,
  ) {
    not search.is_searched(samples, silence_swing, frame)
  }
}

// Any other frame is searched, if it's between two that are.
pub proof fn sound_is_searched(search: Search, samples: [i16], silence_swing: u16, frame: Size) {
  spec position = frame * search.rate / frames.per_second

  claim every a in 0..=frame {
    every b: Int {
      if b >= frame
          and search.is_searched(samples, silence_swing, a)
          and search.is_searched(samples, silence_swing, b)
          and not silence.is_in_silence(samples, position, search.reach, silence_swing) {
        search.is_searched(samples, silence_swing, frame)
      }
    }
  }
}
