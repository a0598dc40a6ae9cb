// Why each frame that's searched ends up in a lane, with the right samples behind it.
part of search

// No recording has a frame past this one, and nor does a hop that ends one's window.
spec fn Search.last_frame(self) -> Int { (frames.per_second << 48) / @rate + 2 * scores.most_hops }

spec fn Search.hop_unit(self) -> Int { frames.per_second * @view.stride }

proof fn compare_start(search: Search, frame: Int, start: Int) {
  claim (search.start_of(frame) >= start)
    == (frame * search.rate
      >= (start + (search.window + search.longest_lag) / 2) * search.hop_unit())
}

// Spans are apart by the time between their frames, to within a sample.
proof fn spans_are_apart(search: Search, from: Int, to: Int) {
  spec apart = search.start_of(to) - search.start_of(from)

  claim (apart - 1) * search.hop_unit()
    < (to - from) * search.rate
    < (apart + 1) * search.hop_unit()
}

proof fn starts_rise(search: Search, from: Int, to: Int) {
  require from <= to
  claim search.start_of(from) <= search.start_of(to)
}

spec fn Search.head_of(self, number: Int) -> Int {
  @window - @start_of(number) + @start_of(number - @whole_hops)
}

spec fn Search.size_of(self, number: Int) -> Int {
  if @whole_hops == 0 { @window } else { @start_of(number + 1) - @start_of(number) }
}

proof fn hop_is_sound(search: Search, number: Int) {
  claim 0 <= search.head_of(number) <= search.size_of(number) <= search.window

  if search.whole_hops > 0 {
    spans_are_apart(search, number - search.whole_hops, number)
    spans_are_apart(search, number, number + 1)
  }
}

proof fn heads_are_close(search: Search, a: Int, b: Int) {
  claim search.head_of(a) <= search.head_of(b) + 1

  spans_are_apart(search, a - search.whole_hops, a)
}

spec fn wants(slots: [Slot], number: Int) -> Bool {
  any slot in slots { slot.is_wanted and slot.number == number }
}

// Whether the slots from number `from` up to and including `to` are consecutive hops.
spec fn are_in_a_row(slots: [Slot], from: Int, to: Int) -> Bool {
  0 <= from <= to < slots.size
    and every at in from..to { slots[at].number == slots[to].number - (to - at) }
}

// A wanted slot follows the hops of its window, and any other leads up to one that's wanted.
spec fn are_runs(slots: [Slot], whole_hops: Int) -> Bool {
  whole_hops >= 0 and every at, slot in slots {
    if slot.is_wanted {
      are_in_a_row(slots, at - whole_hops, at)
    } else {
      not starts_run(slots, at + 1)
    }
  }
}

spec fn starts_run(slots: [Slot], at: Int) -> Bool {
  not (0 < at < slots.size and slots[at].number == slots[at - 1].number + 1)
}

spec fn Search.can_filter(self, samples: [i16], slots: [Slot]) -> Bool {
  are_runs(slots, @whole_hops) and every slot in slots {
    slot.number < @last_frame()
      and @start_of(slot.number) >= 0
      and (not slot.is_wanted
        or @fits(samples.size.ceil_div(@view.stride), slot.number - @whole_hops))
  }
}

// The hops from number `from` on are those of consecutive slots.
spec fn Search.is_run(self, slots: [Slot], hops: [Hop], from: Int, shift: Int) -> Bool {
  0 <= from <= hops.size <= slots.size and every at in from..hops.size {
    number = slots[at].number
    number == slots[from].number + at - from
      and hops[at].start == @start_of(number) + shift
      and hops[at].head == @head_of(number)
      and hops[at].size == @size_of(number)
  }
}

// The slot's frame has its span in the first `used` samples, and its hops are in that span.
spec fn Search.has_span(
  self,
  samples: [i16],
  number: Int,
  hops: [Hop],
  at: Int,
  kept: [i16],
  used: Int,
) -> Bool {
  first = at - @whole_hops
  0 <= first <= at < hops.size
    and hops[first].start + @window + @longest_lag <= used <= kept.size
    and kept[hops[first].start..hops[first].start + @window + @longest_lag]
      == @span_of(samples, number - @whole_hops)
    and every j in first..=at {
      hops[j].start
        == hops[first].start + @start_of(number - at + j) - @start_of(number - @whole_hops)
    }
}

spec fn Search.are_laid_out(
  self,
  samples: [i16],
  slots: [Slot],
  hops: [Hop],
  kept: [i16],
  used: Int,
) -> Bool {
  hops.size <= slots.size and every at, hop in hops {
    number = slots[at].number
    hop.head == @head_of(number)
      and hop.size == @size_of(number)
      and hop.start + @window + @longest_lag + scores.overrun <= kept.size
      and (not slots[at].is_wanted or @has_span(samples, number, hops, at, kept, used))
  }
}

proof fn run_has_a_frame(search: Search, samples: [i16], slots: [Slot], from: Int, to: Int) {
  require search.can_filter(samples, slots), 0 <= from < to <= slots.size
  require starts_run(slots, from), starts_run(slots, to)
  require slots[to - 1].number == slots[from].number + to - 1 - from

  spec frame = slots[to - 1].number - search.whole_hops

  claim slots[from].number <= frame
    and search.fits(samples.size.ceil_div(search.view.stride), frame)
  claim 0 <= search.start_of(slots[from].number) <= search.start_of(frame)
}

proof fn one_more_run(
  search: Search,
  samples: [i16],
  slots: [Slot],
  hops_before: [Hop],
  hops: [Hop],
  kept_before: [i16],
  kept: [i16],
  used: Int,
) {
  require hops_before.size < hops.size <= slots.size, hops_before.is_prefix_of(hops)

  spec (from, last) = (search.start_of(slots[hops_before.size].number), slots[hops.size - 1].number)
  spec size = search.start_of(last - search.whole_hops) + search.window + search.longest_lag - from

  require are_runs(slots, search.whole_hops), starts_run(slots, hops_before.size), size >= 0
  require search.are_laid_out(samples, slots, hops_before, kept_before, used)
  require search.is_run(slots, hops, hops_before.size, used - from)
  require 0 <= used <= kept_before.size <= kept.size,
    used + size + search.window + scores.overrun <= kept.size
  require every at in 0..used { kept[at] == kept_before[at] }
  require every at in used..used + size {
    kept[at] == search.view.sample(samples, from + at - used)
  }

  claim search.are_laid_out(samples, slots, hops, kept, used + size)

  prove every at in hops_before.size..hops.size {
    hops[at].start + search.window + search.longest_lag + scores.overrun <= kept.size
  } by {
    starts_rise(search, slots[at].number, last)
  }

  prove every at in 0..hops.size {
    if slots[at].is_wanted {
      search.has_span(samples, slots[at].number, hops, at, kept, used + size)
    }
  } by {
    if at < hops_before.size {} else {
      starts_rise(search, slots[hops_before.size].number, slots[at].number - search.whole_hops)
    }
  }
}

proof fn hops_can_be_loaded(
  search: Search,
  samples: [i16],
  slots: [Slot],
  hops: [Hop],
  kept: [i16],
  chosen: [Hop; lanes],
  batch: Int,
) {
  require search.are_laid_out(samples, slots, hops, kept, kept.size), 0 <= batch < hops.size
  require every k in 0..lanes {
    chosen[k] == hops[if batch + k < hops.size { batch + k } else { batch }]
  }

  claim scores.have_close_heads(chosen)
  claim every hop in chosen {
    hop.head <= hop.size <= search.window
      and hop.start + search.window + search.longest_lag + scores.overrun <= kept.size
  }

  prove every at, hop in hops { hop.head <= hop.size <= search.window } by {
    hop_is_sound(search, slots[at].number)
  }

  prove every a in 0..hops.size {
    every b in 0..hops.size { hops[a].head <= hops[b].head + 1 }
  } by {
    heads_are_close(search, slots[a].number, slots[b].number)
  }
}

proof fn wanted_ends_a_window(
  search: Search,
  samples: [i16],
  slots: [Slot],
  hops: [Hop],
  loaded: Batch,
  batch: Int,
  k: Int,
) {
  require search.are_laid_out(samples, slots, hops, loaded.band, loaded.band.size),
    are_runs(slots, search.whole_hops)
  require 0 <= k < lanes, batch >= 0, batch + k < hops.size, slots[batch + k].is_wanted
  require loaded.window == search.window,
    loaded.longest_lag == search.longest_lag,
    loaded.whole_hops == search.whole_hops
  require every j in 0..=k { loaded.hops[j] == hops[batch + j] }
  require batch == 0
    or (batch >= lanes
      and loaded.earlier is some(earlier)
      and every j in 0..lanes { earlier[j] == hops[batch - lanes + j] })
  claim loaded.ends_window(k)
    and loaded.span(k) == search.span_of(samples, slots[batch + k].number - search.whole_hops)

  (at, number, first) = (batch + k, slots[batch + k].number, k - search.whole_hops)
  prove every j in first..k {
    loaded.hop(j).start >= loaded.span_start(k)
      and loaded.hop(j).start + loaded.hop(j).size == loaded.hop(j + 1).start <= loaded.hop(k).start
  } by {
    starts_rise(search, number - search.whole_hops, number - k + j)
    starts_rise(search, number - k + j + 1, number)
  }
}

// The bundle's scorer and finder are this search's, and the finder is ready for a batch.
spec fn Search.owns(self, bundle: Bundle) -> Bool {
  bundle.scorer.window == @window
    and bundle.scorer.longest_lag == @longest_lag
    and bundle.scorer.whole_hops == @whole_hops
    and identical(bundle.finder.range, @range)
    and bundle.finder.is_fresh()
}

// The last hops that the scorer finished were those from number `batch` on.
spec fn Bundle.has_scored(self, batch: Int) -> Bool {
  batch >= 0
    and @scorer.is_finished()
    and @scorer.batch.band == @kept
    and every k in 0..min(lanes, @hops.size - batch) { @scorer.batch.hops[k] == @hops[batch + k] }
}

// The bundle is filtered, and its batches before the one at number `batch` have been scored.
spec fn Search.can_score(self, samples: [i16], bundle: Bundle, batch: Int) -> Bool {
  @owns(bundle)
    and batch < bundle.slots.size == bundle.hops.size
    and (batch == 0 or (batch >= lanes and bundle.has_scored(batch - lanes)))
    and are_runs(bundle.slots, @whole_hops)
    and @are_laid_out(samples, bundle.slots, bundle.hops, bundle.kept, bundle.kept.size)
}

// There's a wanted slot at number `at`, and its frame's span isn't too faint.
spec fn Search.is_audible(
  self,
  samples: [i16],
  silence_swing: u16,
  slots: [Slot],
  at: Int,
) -> Bool {
  0 <= at < slots.size
    and slots[at].is_wanted
    and not @is_too_faint(@span_of(samples, slots[at].number - @whole_hops), silence_swing)
}

// The frames of the wanted slots have their candidates, and the others are as they were.
spec fn Search.has_filled(
  self,
  samples: [i16],
  silence_swing: u16,
  first: Int,
  slots: [Slot],
  before: [Options],
  after: [Options],
) -> Bool {
  after.size == before.size and every n, options in after {
    options
      == if wants(slots, first + n + @whole_hops) {
        @options_in(samples, silence_swing, first + n)
      } else {
        before[n]
      }
  }
}

// The frames before number `end` that are searched have theirs.
spec fn Search.has_found(
  self,
  samples: [i16],
  silence_swing: u16,
  first: Int,
  end: Int,
  before: [Options],
  after: [Options],
) -> Bool {
  after.size == before.size and every n, options in after {
    options
      == if first + n < end and @is_searched(samples, silence_swing, first + n) {
        @options_in(samples, silence_swing, first + n)
      } else {
        before[n]
      }
  }
}

spec fn Search.has_flagged(
  self,
  samples: [i16],
  silence_swing: u16,
  first: Int,
  end: Int,
  before: [Bool],
  after: [Bool],
) -> Bool {
  after.size == before.size and every n, flag in after {
    flag == (before[n] or (first + n < end and @is_searched(samples, silence_swing, first + n)))
  }
}

// The plain scores of each wanted lane's span.
spec fn scores_in(batch: Batch, wanted: u16) -> List<List<Int>> {
  claim result.size == lanes
  claim every k, lane in result {
    lane == if has_bit(wanted, k) { sums.scores_of(batch.span(k), batch.window) } else { [] }
  }

  range_list(0, lanes)
    .map(k => if has_bit(wanted, k) { sums.scores_of(batch.span(k), batch.window) } else { [] })
}

proof fn tile_has_plain_scores(batch: Batch, wanted: u16, first_lag: Int, tile: scores.Tile) {
  require 0 <= batch.window < 1 << 16,
    -scores.tile_lags < first_lag,
    first_lag + scores.tile_lags <= batch.longest_lag + 1 <= 1 << 15
  require every k in 0..lanes {
    if has_bit(wanted, k) {
      batch.ends_window(k) and batch.span(k).size == batch.window + batch.longest_lag
    }
  }

  require every n, row in tile {
    if first_lag + n >= 0 { batch.has_scores(row, first_lag + n) } else { identical(row, zeros) }
  }

  claim candidates.is_tile_of(scores_in(batch, wanted), wanted, first_lag, tile)
}

proof fn slots_can_be_filtered(search: Search, samples: [i16], slots: [Slot], from: Int, to: Int) {
  spec view_size = samples.size.ceil_div(search.view.stride)

  require are_runs(slots, search.whole_hops), to + search.whole_hops <= search.last_frame()
  require search.fits(view_size, from), search.fits(view_size, to - 1)
  require every slot in slots { from <= slot.number < to + search.whole_hops }

  claim search.can_filter(samples, slots)
  claim every at, slot in slots {
    if slot.is_wanted { slot.number >= from + search.whole_hops }
  } by {
    if slot.is_wanted {
      prove slots[at - search.whole_hops].number == slot.number - search.whole_hops
    }
  }

  prove every at, slot in slots {
    search.start_of(slot.number) >= 0
      and (not slot.is_wanted or search.fits(view_size, slot.number - search.whole_hops))
  } by {
    if slot.is_wanted {
      prove slots[at - search.whole_hops].number == slot.number - search.whole_hops
      starts_rise(search, slot.number - search.whole_hops, to - 1)
    }
  }
}

proof fn no_scores_offer_nothing(range: Range) {
  claim dips.options_of([], range) == candidates.no_options
}
