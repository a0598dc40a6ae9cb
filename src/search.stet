// Finds the candidates of a range of frames in one view of a recording, which is either its band or
// its pulses. The frames that aren't silent are gathered into bundles. Just the parts of the view
// under a bundle are filtered, and its hops are packed into batches.
part proofs/search

import parallel
import ./band { Band, Hertz }
import ./candidates { Finder, Keys, Options, Range }
import ./cents
import ./dips
import ./flattening { Flattener }
import ./frames { SampleRate }
import ./hum
import ./lookahead { Lookahead }
import ./rows { lanes }
import ./scores { Batch, Hop, Scorer, zeros }
import ./settings { Settings }
import ./silence
import ./sums
import ./views { View }

// A bundle has up to this many hops, so that its part of the view stays in the cache.
const bundle_hops = 8 * lanes

const lowest_voice_hz = 50

// A window lasts this many quarters of the longest period that's searched. In the band that's a
// period and a half, which always holds a whole pulse. The pulses are searched further down, so
// fewer quarters give them as long a window: at the default floor, both last 25 ms.
const band_quarters = 6
const pulses_quarters = 5

// Where to look in a view. The window and the lags count the view's samples.
pub type Search {
  pub readonly rate: SampleRate,
  pub readonly range: Range,
  // The shortest stretch that counts as silence.
  pub readonly reach: Size,
  view: View,
  window: Size,
  longest_lag: Size,
  whole_hops: Size,
}
  claim 1 <= @window < 1 << 16 and @longest_lag < 1 << 15 and @reach < 1 << 32
  claim @whole_hops <= scores.most_hops and @rate >= frames.per_second * @view.stride
  claim @whole_hops == 0
    or @whole_hops * @rate <= @window * @view.stride * frames.per_second < (@whole_hops + 1) * @rate

pub fn Search.of_band(rate: SampleRate, settings: Settings) -> Search {
  // The lags go past the period of the lowest pitch, and a window holds a whole one.
  claim min(result.longest_lag - 1, result.window) * result.view.stride * settings.floor_hz >= rate

  // The other claims take the range from here, and the rate that turns a lag into a pitch.
  claim result.range.lowest == cents.from_hz(F64(settings.floor_hz))
  claim result.range.highest == cents.from_hz(F64(settings.ceiling_hz))
  claim identical(result.range.band_rate, F64(rate) / F64(result.view.stride))

  band = Band.new(rate, settings.floor_hz, settings.ceiling_hz)
  Search.of_view(View.of_band(band), rate, settings, settings.floor_hz, band_quarters)
}

// The same search, of the pulses that are left when the formants are taken out. It goes on for an
// octave below the floor, as far as a voice can go, so that one which is down there is known.
pub fn Search.of_pulses(rate: SampleRate, settings: Settings) -> Search {
  claim result.rate == rate
  claim identical(result.range.band_rate, F64(rate) / F64(result.view.stride))

  band = Band.new(rate, settings.floor_hz, settings.ceiling_hz)
  view = View.of_pulses(Flattener.new(band, rate))
  floor = max(settings.floor_hz / 2, min(settings.floor_hz, lowest_voice_hz))
  Search.of_view(view, rate, settings, floor, pulses_quarters)
}

// It looks for pitches down to `floor`, in windows of this many quarters of that pitch's period.
inline fn Search.of_view(
  view: View,
  rate: SampleRate,
  settings: Settings,
  floor: Hertz,
  quarters: Size,
) -> Search {
  proved require 4 <= quarters <= 6
  proved require frames.per_second * view.stride <= rate < 640_000 * view.stride

  longest_period = rate.ceil_div(floor * view.stride)
  window = (longest_period * quarters / 4).round_up(16)
  whole_hops = window * view.stride * frames.per_second / rate
  Search {
    rate,
    range: Range.new(F64(rate) / F64(view.stride), floor, settings.ceiling_hz),
    // That's a whole period of the lowest pitch, so a voice always has a pulse in it.
    reach: rate.ceil_div(settings.floor_hz),
    view,
    window,
    // A dip needs a score on each side of it.
    longest_lag: longest_period + 1,
    // With too many, each window is one long head, and shares nothing.
    whole_hops: if whole_hops <= scores.most_hops { whole_hops } else { 0 },
  }
}

// A frame's span is the samples of the view that are compared for it.
fn Search.span_size(self) -> Size { @window + @longest_lag }

fn Search.span_start(self, frame: Int) -> Int {
  proved require -scores.most_hops <= frame <= @last_frame()
  claim result == @start_of(frame)

  frames.position(frame, @rate).floor_div(@view.stride) - @span_size() / 2
}

spec fn Search.start_of(self, frame: Int) -> Int {
  opaque

  (frame * @rate).floor_div(frames.per_second).floor_div(@view.stride)
    - (@window + @longest_lag) / 2
}

spec fn Search.span_of(self, samples: [i16], frame: Int) -> [i16] {
  opaque

  claim result.size == @window + @longest_lag
  claim every at, sample in result { sample == @view.sample(samples, @start_of(frame) + at) }

  range_list(0, @window + @longest_lag).map(at => i16(@view.sample(samples, @start_of(frame) + at)))
}

spec fn Search.fits(self, view_size: Int, frame: Int) -> Bool {
  0 <= @start_of(frame) <= view_size - @window - @longest_lag
}

// A frame is searched if its span is inside the view, and it isn't in silence.
pub spec fn Search.is_searched(self, samples: [i16], silence_swing: u16, frame: Int) -> Bool {
  @fits(samples.size.ceil_div(@view.stride), frame) and @is_sound(samples, silence_swing, frame)
}

spec fn Search.is_sound(self, samples: [i16], silence_swing: u16, frame: Int) -> Bool {
  opaque

  not silence.is_in_silence(samples, frame * @rate / frames.per_second, @reach, silence_swing)
}

// The candidates of a frame that's searched are those of the plain scores of its span. In the band,
// a faint span has none, or has them at a higher cost.
pub spec fn Search.options_in(self, samples: [i16], silence_swing: u16, frame: Int) -> Options {
  opaque

  claim dips.are_valid(result, @range)

  span = @span_of(samples, frame)
  if @is_too_faint(span, silence_swing) { return candidates.no_options }
  @doubted(dips.options_of(sums.scores_of(span, @window), @range), span, silence_swing)
}

spec fn Search.is_too_faint(self, span: [i16], silence_swing: u16) -> Bool {
  @view.is_band() and silence.swing_of(span) <= silence_swing / 2
}

inline fn Search.doubted(self, options: Options, span: [i16], silence_swing: u16) -> Options {
  require span.size == @span_size()

  if not @view.is_band() { return options }
  hum.doubted(options, span[@longest_lag / 2..][..@window], silence_swing)
}

// The range of the frames whose spans are inside a view of this size.
fn Search.frames_that_fit(self, view_size: Size) -> (Size, Size) {
  proved require view_size * @view.stride < (1 << 48) + @view.stride
  claim every frame: Size { (result.0 <= frame < result.1) == @fits(view_size, frame) } by {
    compare_start(self, frame, 0)
  }

  first_center = @span_size() / 2
  end_center = max(view_size - @span_size() + first_center + 1, 0)
  (
    frames.count_before(first_center * @view.stride, @rate),
    frames.count_before(end_center * @view.stride, @rate),
  )
}

// A hop's place in a bundle. Hop n starts at frame n's span. It's wanted if it ends the window of a
// frame that isn't silent, and otherwise it only leads up to one that does.
data Slot { number: Size, is_wanted: Bool }

// A bundle, and the buffers that it leaves for the next to use again.
data Bundle {
  scorer: Scorer,
  finder: Finder,
  slots: List<Slot> = [],
  // The view's samples under each run of slots, and where each one's hop is in those.
  kept: List<i16> = [],
  hops: List<Hop> = [],
  scratch: flattening.Scratch = flattening.Scratch {},
}

pub spec fn Search.options_of(self, samples: [i16], silence_swing: u16) -> [Options] {
  opaque

  claim result.size == (samples.size * frames.per_second).ceil_div(@rate)
  claim every n, options in result { options == @options_at(samples, silence_swing, n) }

  range_list(0, (samples.size * frames.per_second).ceil_div(@rate))
    .map(n => @options_at(samples, silence_swing, n))
}

spec fn Search.options_at(self, samples: [i16], silence_swing: u16, frame: Int) -> Options {
  if @is_searched(samples, silence_swing, frame) {
    @options_in(samples, silence_swing, frame)
  } else {
    candidates.no_options
  }
}

// Returns the candidates of every frame, and whether it was searched. Each core takes a part of the
// recording at a time.
pub fn Search.find_all(self, samples: [i16], silence_swing: u16) -> (List<Options>, List<Bool>) {
  claim result.0 == @options_of(samples, silence_swing) and result.1.size == result.0.size
  claim every n, flag in result.1 { flag == @is_searched(samples, silence_swing, n) }

  count = frames.count_before(samples.size, @rate)
  var found = List.filled(count, candidates.no_options), searched = List.filled(count, false)

  // A part's hops fill whole batches if none of its frames is silent.
  size = (count / 16).clamp(2 * lanes, 2048).round_up(lanes) - @whole_hops
  parallel.each_index(count.ceil_div(size), part => {
    invariant found.size == count and every n, options in found {
      options
        == if n < part * size {
          @options_at(samples, silence_swing, n)
        } else {
          candidates.no_options
        }
    }

    // The flags keep step with the candidates.
    invariant searched.size == count and every n, flag in searched {
      flag == (n < part * size and @is_searched(samples, silence_swing, n))
    }

    @find(
      samples,
      silence_swing,
      part * size,
      edit found.chunk_up_to(part, size),
      edit searched.chunk_up_to(part, size),
    )
  })

  (found, searched)
}

// Fills in `out` for the frames that start at number `first`, and flags them in `searched`. A
// silent frame's items are left alone.
pub fn Search.find(
  self,
  samples: [i16],
  silence_swing: u16,
  first: Size,
  edit out: [Options],
  edit searched: [Bool],
) {
  require searched.size == out.size
  proved require (first + out.size - 1) * @rate < frames.per_second * samples.size
  claim @has_found(samples, silence_swing, first, first + out.size, old out, out)
  claim @has_flagged(samples, silence_swing, first, first + out.size, old searched, searched)

  (first_fit, end_fit) = @frames_that_fit(@view.size(samples))
  end = min(first + out.size, end_fit)
  var ahead = Lookahead { samples, at: frames.position(first, @rate) - @reach }
  var frame = @next_sound(samples, edit ahead, silence_swing, max(first, first_fit), end)
  if frame >= end { return }

  var bundle = Bundle {
    scorer: Scorer.new(@window, @longest_lag, @whole_hops),
    finder: Finder.new(@range),
  }

  while frame < end {
    invariant @owns(bundle) and max(first, first_fit) <= frame <= end
    invariant @has_found(samples, silence_swing, first, frame, old out, out)
    invariant @has_flagged(samples, silence_swing, first, frame, old searched, searched)
    decreases end - frame

    spec (from, before) = (frame, out)
    frame = @gather(samples, edit ahead, silence_swing, frame, end, edit bundle.slots)
    proof slots_can_be_filtered(self, samples, bundle.slots, from, frame)
    flag_wanted(bundle.slots, first + @whole_hops, edit searched)
    @filter_runs(samples, edit bundle)

    // Later samples are fetched while this bundle is scored, far enough ahead to cover a pause.
    spec (slots, kept, hops) = (bundle.slots, bundle.kept, bundle.hops)
    for number in 0..bundle.slots.size.ceil_div(lanes) {
      invariant @has_filled(
        samples,
        silence_swing,
        first,
        slots.first_items(number * lanes),
        before,
        out,
      )

      batch = number * lanes
      ahead.end = frames.position(min(frame + 2 * bundle_hops + batch, end), @rate)
      @find_in_batch(
        edit bundle,
        batch,
        edit ahead,
        silence_swing,
        first,
        edit out,
        proof_only(samples),
      )
    }
  }
}

// Makes a bundle of the frames from number `start` on that aren't silent. Returns the first that
// there wasn't room for, or else `end`.
fn Search.gather(
  self,
  samples: [i16],
  edit ahead: Lookahead,
  silence_swing: u16,
  start: Size,
  end: Size,
  edit slots: List<Slot>,
) -> Size {
  proved require start < end and (end - 1) * @rate < frames.per_second * samples.size
  proved require @is_sound(samples, silence_swing, start)
  claim start < result <= end and (result == end or @is_sound(samples, silence_swing, result))
  claim are_runs(slots, @whole_hops)
  claim every slot in slots { start <= slot.number < result + @whole_hops }
  claim every frame in start..result {
    @is_sound(samples, silence_swing, frame) == wants(slots, frame + @whole_hops)
  }

  // A frame needs the hops of its window, apart from those that the frame before has added.
  slots.clear()
  var frame = start, next_hop = start
  while frame < end {
    invariant start <= frame <= end and (frame == end or @is_sound(samples, silence_swing, frame))

    decreases end - frame

    (from, last) = (max(next_hop, frame), frame + @whole_hops)
    if slots.size + last - from >= bundle_hops { break }
    add_slots(edit slots, from, last, proof_only(@whole_hops))
    (next_hop, frame) = (last + 1, @next_sound(samples, edit ahead, silence_swing, frame + 1, end))
  }

  frame
}

// Adds the hops in `from..=last`, of which the last is wanted.
inline fn add_slots(edit slots: List<Slot>, from: Size, last: Size, whole_hops: ProofOnly<Int>) {
  proved require are_runs(slots, whole_hops) and last - whole_hops <= from <= last < 1 << 50
  proved require from == last - whole_hops
    or (slots.size > 0 and slots[slots.size - 1].number == from - 1)
  claim slots.size == (old slots).size + last + 1 - from and (old slots).is_prefix_of(slots)
  claim every at in (old slots).size..slots.size {
    slots[at].number == from + at - (old slots).size
  }

  claim are_runs(slots, whole_hops)
  claim every number: Size {
    wants(slots, number) == (number == last or wants(old slots, number))
  }

  for number in from..last + 1 { slots.push(Slot { number, is_wanted: number == last }) }
}

// Flags the wanted slots, in a list whose first item is for hop number `first`.
fn flag_wanted(slots: [Slot], first: Int, edit searched: [Bool]) {
  proved require every slot in slots {
    if slot.is_wanted { first <= slot.number < first + searched.size }
  }

  claim every n, flag in searched { flag == ((old searched)[n] or wants(slots, first + n)) }

  for slot in slots {
    if slot.is_wanted { searched[slot.number - first] = true }
  }
}

// The first frame in `from..end` that isn't silent, or else `end`.
fn Search.next_sound(
  self,
  samples: [i16],
  edit ahead: Lookahead,
  silence_swing: u16,
  from: Size,
  end: Size,
) -> Size {
  proved require (end - 1) * @rate < frames.per_second * samples.size
  claim result == end or (from <= result < end and @is_sound(samples, silence_swing, result))
  claim every frame in from..result { not @is_sound(samples, silence_swing, frame) }

  for frame in from..end {
    ahead.catch_up(frames.position(min(frame + 3, end), @rate) + @reach)
    if silence.is_sound(samples, frames.position(frame, @rate), @reach, silence_swing) {
      return frame
    }
  }

  end
}

// Filters the view under each run of consecutive slots, and works out their hops.
fn Search.filter_runs(self, samples: [i16], edit bundle: Bundle) {
  proved require @can_filter(samples, bundle.slots)
  claim bundle.hops.size == bundle.slots.size
  claim @are_laid_out(samples, bundle.slots, bundle.hops, bundle.kept, bundle.kept.size)

  bundle.hops.clear()
  var used: Size = 0
  while bundle.hops.size < bundle.slots.size {
    invariant used <= bundle.kept.size
      and @are_laid_out(samples, bundle.slots, bundle.hops, bundle.kept, used)
    decreases bundle.slots.size - bundle.hops.size

    spec (hops_before, kept_before) = (bundle.hops, bundle.kept)
    from = @span_start(bundle.slots[bundle.hops.size].number)
    last = @add_run(bundle.slots, used - from, edit bundle.hops)

    // A run's last hop is wanted, so the run ends with that frame's span. No hop is longer than a
    // window, which bounds how far past it the scorer reads.
    proof run_has_a_frame(self, samples, bundle.slots, hops_before.size, bundle.hops.size)
    size = @span_start(last - @whole_hops) + @span_size() - from
    bundle.kept.grow_to(used + size + @window + scores.overrun, 0)
    @view.fill(samples, from, edit bundle.kept[used..used + size], edit bundle.scratch)
    proof one_more_run(
      self, samples, bundle.slots, hops_before, bundle.hops, kept_before, bundle.kept, used,
    )
    used += size
  }
}

// Adds the hops of the next run, moved along by `shift`. Returns the number of its last.
inline fn Search.add_run(self, slots: [Slot], shift: Int, edit hops: List<Hop>) -> Size {
  proved require hops.size < slots.size and every slot in slots { slot.number < @last_frame() }
  proved require 0 <= shift + @start_of(slots[hops.size].number) <= 1 << 48
  claim (old hops).is_prefix_of(hops) and (old hops).size < hops.size <= slots.size
  claim result == slots[hops.size - 1].number and starts_run(slots, hops.size)
  claim @is_run(slots, hops, (old hops).size, shift)

  spec first = slots[hops.size].number
  var number = slots[hops.size].number, start = @span_start(number)
  while hops.size < slots.size and slots[hops.size].number == number {
    invariant number == first + hops.size - (old hops).size and start == @start_of(number)
    decreases slots.size - hops.size

    proof { hop_is_sound(self, number) }

    next = @span_start(number + 1)
    head = @window - (start - @span_start(number - @whole_hops))
    size = if @whole_hops == 0 { head } else { next - start }
    hops.push(Hop { start: start + shift, head, size })
    (number, start) = (number + 1, next)
  }

  number - 1
}

// Fills in `out` for the wanted slots among the sixteen from number `batch` on.
fn Search.find_in_batch(
  self,
  edit bundle: Bundle,
  batch: Size,
  edit ahead: Lookahead,
  silence_swing: u16,
  first: Size,
  edit out: [Options],
  samples: ProofOnly<List<i16>>,
) {
  proved require @can_score(samples, bundle, batch)
  proved require every slot in bundle.slots {
    if slot.is_wanted { 0 <= slot.number - @whole_hops - first < out.size }
  }

  claim @owns(bundle) and bundle.has_scored(batch)
  claim @has_filled(
    samples,
    silence_swing,
    first,
    bundle.slots[batch..].first_items(lanes),
    old out,
    out,
  )

  audible = @audible_lanes(bundle, batch, silence_swing, samples)
  found = @score_batch(edit bundle, batch, audible, edit ahead, samples)
  slots = bundle.slots[batch..].first_items(lanes)
  prove every k, slot in slots {
    if slot.is_wanted {
      @doubted(
        candidates.column(found, k),
        @span_of(samples, slot.number - @whole_hops),
        silence_swing,
      ) == @options_in(samples, silence_swing, slot.number - @whole_hops)
    }
  } by {
    unfold @options_in(samples, silence_swing, slot.number - @whole_hops)
  }

  for k, slot in slots {
    invariant @has_filled(samples, silence_swing, first, slots[..k], old out, out)

    if slot.is_wanted {
      span = @span_in(bundle, batch + k, samples)
      out[slot.number - @whole_hops - first] =
        @doubted(candidates.column(found, k), span, silence_swing)
    }
  }
}

// Returns a bit for each of the batch's wanted slots, unless its span is too faint to search.
inline fn Search.audible_lanes(
  self,
  bundle: Bundle,
  batch: Size,
  silence_swing: u16,
  samples: ProofOnly<List<i16>>,
) -> u16 {
  proved require batch < bundle.slots.size == bundle.hops.size
  proved require @are_laid_out(samples, bundle.slots, bundle.hops, bundle.kept, bundle.kept.size)
  claim every k in 0..lanes {
    has_bit(result, k) == @is_audible(samples, silence_swing, bundle.slots, batch + k)
  }

  var audible: u16 = 0
  for k, slot in bundle.slots[batch..].first_items(lanes) {
    invariant every j in 0..lanes {
      has_bit(audible, j)
        == (j < k and @is_audible(samples, silence_swing, bundle.slots, batch + j))
    }

    if not slot.is_wanted { continue }
    if not @view.is_band() or hum.is_audible(@span_in(bundle, batch + k, samples), silence_swing) {
      audible = with_bit(audible, k)
    }
  }

  audible
}

// Scores the sixteen slots from number `batch` on, and returns the candidates of those that have
// a bit in `audible`.
inline fn Search.score_batch(
  self,
  edit bundle: Bundle,
  batch: Size,
  audible: u16,
  edit ahead: Lookahead,
  samples: ProofOnly<List<i16>>,
) -> [Keys; candidates.most_candidates] {
  proved require @can_score(samples, bundle, batch)
  proved require every k in 0..lanes {
    if has_bit(audible, k) {
      batch + k < bundle.slots.size and bundle.slots[batch + k].is_wanted
    }
  }

  claim @owns(bundle) and bundle.has_scored(batch)
  claim every k in 0..lanes {
    candidates.column(result, k)
      == if has_bit(audible, k) {
        span = @span_of(samples, bundle.slots[batch + k].number - @whole_hops)
        dips.options_of(sums.scores_of(span, @window), @range)
      } else {
        candidates.no_options
      }
  }

  // Any lanes past the bundle's last hop repeat the batch's first.
  var hops = [bundle.hops[batch]; lanes]
  for k in 0..min(lanes, bundle.hops.size - batch) { hops[k] = bundle.hops[batch + k] }
  proof hops_can_be_loaded(self, samples, bundle.slots, bundle.hops, bundle.kept, hops, batch)
  bundle.scorer.load(bundle.kept, hops)

  spec loaded = bundle.scorer.batch
  prove every k in 0..lanes {
    if has_bit(audible, k) {
      loaded.ends_window(k)
        and loaded.span(k) == @span_of(samples, bundle.slots[batch + k].number - @whole_hops)
    }
  } by {
    wanted_ends_a_window(self, samples, bundle.slots, bundle.hops, loaded, batch, k)
  }

  proof no_scores_offer_nothing(@range)
  candidates_of(edit bundle.scorer, edit bundle.finder, audible, edit ahead)
}

// The span of the frame whose window a wanted slot ends.
inline fn Search.span_in(self, bundle: Bundle, at: Size, samples: ProofOnly<List<i16>>) -> [i16] {
  proved require at < bundle.hops.size
    and @are_laid_out(samples, bundle.slots, bundle.hops, bundle.kept, bundle.kept.size)
    and bundle.slots[at].is_wanted
  claim result == @span_of(samples, bundle.slots[at].number - @whole_hops)

  bundle.kept[bundle.hops[at - @whole_hops].start..][..@span_size()]
}

inline fn with_bit(mask: u16, k: Size) -> u16 {
  require k < lanes
  claim every j in 0..lanes { has_bit(result, j) == (j == k or has_bit(mask, j)) }

  mask | (1 << k)
}

// Scores the batch that's loaded, and finds the candidates of its wanted lanes.
simd fn candidates_of(
  edit scorer: Scorer,
  edit finder: Finder,
  wanted: u16,
  edit lookahead: Lookahead,
) -> [Keys; candidates.most_candidates] {
  spec batch = (old scorer).batch

  proved require scorer.is_ready() and scorer.window < 1 << 16 and scorer.longest_lag < 1 << 15
  proved require finder.is_fresh()
  proved require every k in 0..lanes {
    if has_bit(wanted, k) {
      batch.ends_window(k) and batch.span(k).size == batch.window + batch.longest_lag
    }
  }

  claim scorer.is_finished() and scorer.batch == batch
  claim finder.is_fresh() and identical(finder.range, (old finder).range)
  claim every k in 0..lanes {
    candidates.column(result, k) == dips.options_of(scores_in(batch, wanted)[k], finder.range)
  }

  all: ProofOnly<candidates.Lists> = proof_only(scores_in(batch, wanted))
  proof candidates.starts_fresh(finder, all, scorer.first_lag(0))
  var squares = zeros, tile = [zeros; scores.tile_lags], ahead = lookahead
  for number in 0..scorer.tile_count() {
    scorer.score_tile(number, edit squares, edit tile, edit ahead)
    proof tile_has_plain_scores(batch, wanted, scorer.first_lag(number), tile)
    finder.scan(scorer.first_lag(number), tile, wanted, all)
  }

  lookahead = ahead
  finder.finish(all, proof_only(scorer.longest_lag + 1))
}

pub proof fn silence_is_not_searched(
  search: Search,
  samples: [i16],
  silence_swing: u16,
  frame: Size,
) {
  require frame * search.rate < frames.per_second * samples.size
  claim if silence.is_in_silence(
    samples,
    frame * search.rate / frames.per_second,
    search.reach,
    silence_swing,
  ) {
    not search.is_searched(samples, silence_swing, frame)
  }
}

// Any other frame is searched, if it's between two that are.
pub proof fn sound_is_searched(search: Search, samples: [i16], silence_swing: u16, frame: Size) {
  spec position = frame * search.rate / frames.per_second

  claim every a in 0..=frame {
    every b: Int {
      if b >= frame
          and search.is_searched(samples, silence_swing, a)
          and search.is_searched(samples, silence_swing, b)
          and not silence.is_in_silence(samples, position, search.reach, silence_swing) {
        search.is_searched(samples, silence_swing, frame)
      }
    }
  }
}
