// Why the path is the cheapest. The marked path costs no more than its last node's total, and
// wherever a rival path has a voiced frame, the trail has a node that does at least as well.
part of path

// Where a path has got to: its last voiced frame, and its total so far.
spec data End { frame: Int, pitch: Int, total: Int }

spec fn end_of(node: Node) -> End {
  End { frame: node.frame, pitch: node.pitch, total: node.total }
}

// Whatever comes next, it costs no more by way of the node.
spec fn beats(node: Node, end: End) -> Bool {
  node.frame >= end.frame
    and 10 * (end.total - node.total)
      >= 7 * ((end.pitch - node.pitch).abs() + 50 * (node.frame - end.frame))
}

spec fn has_small_total(node: Node) -> Bool { -400 * (node.frame + 1) <= node.total <= 1 << 17 }

spec fn is_near(node: Node, frame: Int) -> Bool {
  0 <= frame - node.frame <= 24 and has_small_total(node)
}

spec fn through(node: Node, frame: Int, pitch: Int) -> Int {
  node.total + move_cost(pitch - node.pitch, frame - node.frame)
}

spec fn total_at(nodes: [Node], at: Int) -> Int {
  if 0 <= at < nodes.size { nodes[at].total } else { 0 }
}

// The least total with which a path from the trail can reach this pitch.
spec fn arrival(nodes: [Node], live: [Size], cheapest_old: Int, frame: Int, pitch: Int) -> Int {
  claim result <= total_at(nodes, cheapest_old) + 300
  claim every at in live {
    at >= nodes.size or result <= through(nodes[at], frame, pitch)
  }

  at = live.last() else return total_at(nodes, cheapest_old) + 300
  others = arrival(nodes, live[..live.size - 1], cheapest_old, frame, pitch)
  if at < nodes.size { min(others, through(nodes[at], frame, pitch)) } else { others }
}

spec fn way_to(nodes: [Node], live: [Size], cheapest_old: Int, frame: Int, key: Key) -> End {
  pitch = candidates.pitch_of(key)
  End {
    frame,
    pitch,
    total: arrival(nodes, live, cheapest_old, frame, pitch) + candidates.cost_of(key) - 400,
  }
}

proof fn longer_list_arrives_alike(
  nodes: [Node],
  longer: [Node],
  live: [Size],
  cheapest_old: Int,
  frame: Int,
  pitch: Int,
) {
  require nodes.is_prefix_of(longer),
    cheapest_old < nodes.size,
    every at in live { at < nodes.size }
  claim arrival(longer, live, cheapest_old, frame, pitch)
    == arrival(nodes, live, cheapest_old, frame, pitch)

  if live.size > 0 {
    longer_list_arrives_alike(nodes, longer, live[..live.size - 1], cheapest_old, frame, pitch)
  }
}

spec fn are_rising(live: [Size], from: Int, to: Int) -> Bool {
  every j in 0..live.size {
    from <= live[j] < to and every i in 0..j { live[i] < live[j] }
  }
}

spec fn Trail.has_old_nodes(self, frame: Int) -> Bool {
  @cheapest_old < @recent <= @nodes.size
    and @nodes[0].total == 0
    and (every at in 0..@recent { @nodes[@cheapest_old].total <= @nodes[at].total })
    and every at in 1..@recent { frame - @nodes[at].frame > 24 }
}

spec fn Trail.is_sound(self, frame: Int) -> Bool {
  frame >= 0
    and @has_old_nodes(frame)
    and are_rising(@live, @recent, @nodes.size)
    and every j in 1..@nodes.size {
      @nodes[j].frame < frame
        and has_small_total(@nodes[j])
        and every i in 1..j { @nodes[i].frame <= @nodes[j].frame }
    }
}

spec fn Trail.is_current(self, frame: Int) -> Bool {
  every at in @recent..@nodes.size { frame - @nodes[at].frame <= 24 }
}

// The node is still live, or else `best` is another one that beats it.
spec fn is_accounted_for(nodes: [Node], at: Int, live: [Size], best: Node) -> Bool {
  0 <= at < nodes.size and (live.has(at) or (nodes[at] != best and beats(best, end_of(nodes[at]))))
}

spec fn has_twin(nodes: [Node], from: Size, end: End) -> Bool {
  any at in from..nodes.size { nodes[at].frame == end.frame and beats(nodes[at], end) }
}

spec fn Trail.has_live_rival(self, end: End) -> Bool {
  any at in @live { at < @nodes.size and beats(@nodes[at], end) }
}

// A recent end needs a live node that beats it, and one in its own frame for when it gets old.
spec fn Trail.covers(self, end: End, frame: Int) -> Bool {
  (frame - end.frame > 24 and total_at(@nodes, @cheapest_old) <= end.total)
    or (has_twin(@nodes, @recent, end) and @has_live_rival(end))
}

// The node comes from one before it, and its total is no less than that way to it costs.
spec fn is_linked(nodes: [Node], at: Int, options: Options) -> Bool {
  1 <= at < nodes.size
    and nodes[at].previous < at
    and offers(options, nodes[at].pitch)
    and follows(nodes[at], nodes[nodes[at].previous], options)
}

spec fn follows(node: Node, previous: Node, options: Options) -> Bool {
  before = if node.previous == 0 { 300 } else { through(previous, node.frame, node.pitch) }
  (node.previous == 0 or previous.frame < node.frame)
    and node.total >= before + price_of(options, node.pitch) - 400
}

spec fn are_linked(nodes: [Node], frames: [Options], start: Int) -> Bool {
  nodes.size >= 1 and nodes[0].total == 0 and every at in 1..nodes.size {
    start <= nodes[at].frame < frames.size and is_linked(nodes, at, frames[nodes[at].frame])
  }
}

spec fn are_chained(nodes: [Node], size: Int) -> Bool {
  every at in 1..nodes.size {
    node = nodes[at]
    node.frame < size
      and node.previous < at
      and (node.previous == 0 or nodes[node.previous].frame < node.frame)
  }
}

// These are the trail's nodes, and then some of this frame that stand for its first `count`
// options.
spec fn Trail.has_added(self, nodes: [Node], frame: Int, options: Options, count: Int) -> Bool {
  count <= candidates.most_candidates
    and @nodes.is_prefix_of(nodes)
    and (every at in @nodes.size..nodes.size {
      nodes[at].frame == frame and has_small_total(nodes[at]) and is_linked(nodes, at, options)
    })
    and every rank in 0..count {
      options[rank] == no_key
        or has_twin(nodes, @nodes.size, way_to(@nodes, @live, @cheapest_old, frame, options[rank]))
    }
}

spec fn Trail.grows_to(self, next: Trail, frame: Int, options: Options) -> Bool {
  @has_added(next.nodes, frame, options, candidates.most_candidates)
    and next.recent == @recent
    and next.cheapest_old == @cheapest_old
    and every at in 1..next.nodes.size {
      if at >= @nodes.size or @live.has(at) { next.has_live_rival(end_of(next.nodes[at])) }
    }
}

proof fn steady_beats_all(trail: Trail, frame: Int, options: Options, best: Node) {
  require trail.is_sound(frame), trail.live.size == 1, is_in_order(options), best.frame == frame
  require end_of(best) == way_to(trail.nodes, trail.live, trail.cheapest_old, frame, options[0])
  require every rank in 1..candidates.most_candidates {
    (pitch, extra) =
      (candidates.pitch_of(options[rank]), candidates.cost_of(options[1]) - unvoiced_cost)
    cheapest = min(
      through(trail.nodes[trail.live[0]], frame, pitch),
      trail.nodes[trail.cheapest_old].total + run_cost,
    )
    options[rank] == no_key or beats(best, End { frame, pitch, total: cheapest + extra })
  }

  claim every rank in 0..candidates.most_candidates {
    options[rank] == no_key
      or beats(best, way_to(trail.nodes, trail.live, trail.cheapest_old, frame, options[rank]))
  }
}

// The rival's end at each of its voiced frames before `frame` is covered.
spec fn Trail.covers_rival(self, rival: [u16?], frames: [Options], frame: Int, base: Int) -> Bool {
  frame <= min(rival.size, frames.size) and every n in 0..frame {
    if rival[n] is some(pitch) {
      @covers(End { frame: n, pitch, total: cost_before(rival, frames, n + 1) - base }, frame)
    }
  }
}

spec fn Trail.covers_all(self, frames: [Options], frame: Int, base: Int) -> Bool {
  opaque

  base <= 0 and every rival: List<u16?> {
    if is_offered(rival, frames) { @covers_rival(rival, frames, frame, base) }
  }
}

proof fn gap_is_free(path: [u16?], frames: [Options], from: Int, to: Int) {
  require 0 <= from <= to <= min(path.size, frames.size), every n in from..to { path[n] is none }
  decreases to - from
  claim cost_before(path, frames, to) == cost_before(path, frames, from)
  claim last_voiced(path, to) == last_voiced(path, from)

  if from < to { gap_is_free(path, frames, from, to - 1) }
}

proof fn rival_arrives_no_cheaper(
  trail: Trail,
  rival: [u16?],
  frames: [Options],
  frame: Int,
  base: Int,
  pitch: u16,
) {
  require trail.is_sound(frame),
    trail.is_current(frame),
    trail.covers_rival(rival, frames, frame, base),
    base <= 0
  require frame < min(rival.size, frames.size), rival[frame] == pitch

  spec least = arrival(trail.nodes, trail.live, trail.cheapest_old, frame, pitch)

  claim least + price_of(frames[frame], pitch) - 400 <= cost_before(rival, frames, frame + 1) - base

  last = last_voiced(rival, frame)
  gap_is_free(rival, frames, last + 1, frame)
}

proof fn growing_covers(before: Trail, after: Trail, frame: Int, options: Options, end: End) {
  require before.is_sound(frame), before.grows_to(after, frame, options)
  require before.covers(end, frame) or has_twin(after.nodes, before.nodes.size, end)
  claim after.covers(end, frame + 1)

  prove every at in 1..after.nodes.size {
    if (at >= before.nodes.size or before.live.has(at)) and beats(after.nodes[at], end) {
      after.has_live_rival(end)
    }
  }
}

proof fn rival_is_covered(
  before: Trail,
  after: Trail,
  rival: [u16?],
  frames: [Options],
  frame: Int,
  base: Int,
) {
  require before.is_sound(frame), before.is_current(frame), frame < frames.size, base <= 0
  require before.grows_to(after, frame, frames[frame])
  require is_offered(rival, frames), before.covers_rival(rival, frames, frame, base)
  claim after.covers_rival(rival, frames, frame + 1, base)

  options = frames[frame]
  if rival[frame] is some(pitch) {
    rival_arrives_no_cheaper(before, rival, frames, frame, base, pitch)
  }

  prove every n in 0..frame + 1 {
    if rival[n] is some(pitch) {
      after.covers(
        End { frame: n, pitch, total: cost_before(rival, frames, n + 1) - base },
        frame + 1,
      )
    }
  } by {
    if rival[n] is some(voiced) {
      growing_covers(before, after, frame, options, End {
        frame: n,
        pitch: voiced,
        total: cost_before(rival, frames, n + 1) - base,
      })
    }
  }
}

proof fn new_frame_is_covered(
  before: Trail,
  after: Trail,
  frames: [Options],
  frame: Int,
  base: Int,
) {
  require before.is_sound(frame), before.is_current(frame), frame < frames.size
  require before.grows_to(after, frame, frames[frame]), before.covers_all(frames, frame, base)
  claim after.covers_all(frames, frame + 1, base)

  prove every rival: List<u16?> {
    if is_offered(rival, frames) { after.covers_rival(rival, frames, frame + 1, base) }
  } by {
    rival_is_covered(before, after, rival, frames, frame, base)
  }
}

// The pitch at frame n of the path that ends at this node.
spec fn pitch_on(nodes: [Node], at: Int, n: Int) -> u16? {
  decreases at

  if not 1 <= at < nodes.size or n > nodes[at].frame or nodes[at].previous >= at { return none }
  if n == nodes[at].frame { nodes[at].pitch } else { pitch_on(nodes, nodes[at].previous, n) }
}

// The path is done up to `start`, where it costs no more than `base` and has no pitch to remember.
spec fn is_settled(path: [u16?], frames: [Options], start: Int, base: Int) -> Bool {
  is_offered(path, frames)
    and start <= path.size
    and cost_before(path, frames, start) <= base
    and every n in max(start - 24, 0)..path.size { path[n] is none }
}

proof fn same_start_costs_the_same(a: [u16?], b: [u16?], frames: [Options], end: Int) {
  require 0 <= end <= frames.size,
    a.size == b.size == frames.size,
    every n in 0..end { a[n] == b[n] }
  decreases end
  claim cost_before(a, frames, end) == cost_before(b, frames, end)
    and last_voiced(a, end) == last_voiced(b, end)

  if end > 0 { same_start_costs_the_same(a, b, frames, end - 1) }
}

proof fn chain_is_offered(nodes: [Node], at: Int, frames: [Options], start: Int, n: Int) {
  require are_linked(nodes, frames, start), 0 <= at < nodes.size, 0 <= n < frames.size
  decreases at
  claim if pitch_on(nodes, at, n) is some(pitch) { n >= start and offers(frames[n], pitch) }

  if at > 0 {
    chain_is_offered(nodes, nodes[at].previous, frames, start, n)
  }
}

proof fn chain_costs_its_total(
  nodes: [Node],
  at: Int,
  path: [u16?],
  frames: [Options],
  start: Int,
  end: Int,
) {
  require are_linked(nodes, frames, start),
    0 <= at < nodes.size,
    0 <= start <= end <= path.size == frames.size
  require at == 0 or nodes[at].frame < end
  require every n in max(start - 24, 0)..start { path[n] is none }
  require every n in start..end { path[n] == pitch_on(nodes, at, n) }
  decreases at
  claim cost_before(path, frames, end) <= cost_before(path, frames, start) + nodes[at].total
  claim last_voiced(path, end) == if at == 0 { last_voiced(path, start) } else { nodes[at].frame }

  if at == 0 {
    gap_is_free(path, frames, start, end)
  } else {
    node = nodes[at]
    chain_costs_its_total(nodes, node.previous, path, frames, start, node.frame)
    gap_is_free(path, frames, node.frame + 1, end)
    prove path[node.frame] == node.pitch
  }
}

spec fn is_marked(nodes: [Node], last: Int, before: [u16?], after: [u16?]) -> Bool {
  after.size == before.size and every n, chosen in after {
    chosen == if pitch_on(nodes, last, n) is none { before[n] } else { pitch_on(nodes, last, n) }
  }
}

proof fn marking_adds_total(
  nodes: [Node],
  last: Int,
  before: [u16?],
  after: [u16?],
  frames: [Options],
  start: Int,
  base: Int,
  end: Int,
) {
  require are_linked(nodes, frames, start),
    0 <= last < nodes.size,
    is_marked(nodes, last, before, after)
  require 0 <= start <= end <= frames.size,
    is_settled(before, frames, start, base),
    last == 0 or nodes[last].frame < end
  claim is_offered(after, frames) and cost_before(after, frames, end) <= base + nodes[last].total

  prove every n in 0..frames.size {
    if pitch_on(nodes, last, n) is some(pitch) { n >= start and offers(frames[n], pitch) }
  } by {
    chain_is_offered(nodes, last, frames, start, n)
  }

  same_start_costs_the_same(before, after, frames, start)
  chain_costs_its_total(nodes, last, after, frames, start, end)
}

proof fn marking_settles(
  nodes: [Node],
  last: Int,
  before: [u16?],
  after: [u16?],
  frames: [Options],
  start: Int,
  base: Int,
  end: Int,
) {
  require are_linked(nodes, frames, start),
    0 <= last < nodes.size,
    is_marked(nodes, last, before, after)
  require 0 <= start <= end <= frames.size,
    is_settled(before, frames, start, base),
    last == 0 or nodes[last].frame < end - 24
  claim is_settled(after, frames, end, base + nodes[last].total)

  marking_adds_total(nodes, last, before, after, frames, start, base, end)
}

proof fn marks_the_cheapest(
  trail: Trail,
  last: Int,
  before: [u16?],
  after: [u16?],
  frames: [Options],
  start: Int,
  base: Int,
) {
  require trail.is_sound(frames.size),
    are_linked(trail.nodes, frames, start),
    trail.covers_all(frames, frames.size, base)
  require 0 <= last < trail.nodes.size, is_marked(trail.nodes, last, before, after)
  require start >= 0, is_settled(before, frames, start, base)

  spec least = trail.nodes[last].total

  require least <= trail.nodes[trail.cheapest_old].total
  require every at in trail.recent..trail.nodes.size { least <= trail.nodes[at].total }

  claim is_cheapest(after, frames)

  marking_adds_total(trail.nodes, last, before, after, frames, start, base, frames.size)
  prove every rival: List<u16?> {
    if is_offered(rival, frames) { base + least <= cost_before(rival, frames, frames.size) }
  } by {
    n = last_voiced(rival, frames.size)
    gap_is_free(rival, frames, n + 1, frames.size)
  }
}

// The cuts start at 0, rise to no more than `end`, and each follows a gap.
spec fn are_cuts(cuts: [Int], frames: [Options], end: Int) -> Bool {
  cuts.size >= 1 and cuts[0] == 0 and end <= frames.size and every j, cut in cuts {
    0 <= cut <= end
      and (every i in 0..j { cuts[i] <= cut })
      and every n in max(cut - 24, 0)..cut { frames[n][0] == no_key }
  }
}

proof fn part_costs_its_own(path: [u16?], frames: [Options], from: Int, to: Int, count: Int) {
  require 0 <= from <= from + count <= to <= path.size == frames.size
  require every n in max(from - 24, 0)..from { path[n] is none }
  decreases count
  claim cost_before(path, frames, from + count)
    == cost_before(path, frames, from) + cost_before(path[from..to], frames[from..to], count)
  claim last_voiced(path, from + count)
    == if last_voiced(path[from..to], count) < 0 {
      last_voiced(path, from)
    } else {
      from + last_voiced(path[from..to], count)
    }

  if count > 0 { part_costs_its_own(path, frames, from, to, count - 1) }
}

spec fn are_cheapest_parts(path: [u16?], frames: [Options], bounds: [Int]) -> Bool {
  path.size == frames.size
    and (every options in frames { is_in_order(options) })
    and bounds.size >= 2
    and are_cuts(bounds[..bounds.size - 1], frames, frames.size)
    and bounds[bounds.size - 1] == frames.size
    and every n in 0..bounds.size - 1 {
      0 <= bounds[n] <= bounds[n + 1] <= frames.size
        and is_cheapest(path[bounds[n]..bounds[n + 1]], frames[bounds[n]..bounds[n + 1]])
    }
}

proof fn parts_are_offered(path: [u16?], frames: [Options], bounds: [Int], count: Int) {
  require are_cheapest_parts(path, frames, bounds), 0 <= count < bounds.size
  decreases count
  claim 0 <= bounds[count] <= frames.size and every n in 0..bounds[count] {
    if path[n] is some(pitch) { offers(frames[n], pitch) }
  }

  if count > 0 { parts_are_offered(path, frames, bounds, count - 1) }
}

proof fn parts_are_cheaper(
  path: [u16?],
  rival: List<u16?>,
  frames: [Options],
  bounds: [Int],
  count: Int,
) {
  require are_cheapest_parts(path, frames, bounds),
    0 <= count < bounds.size,
    0 <= bounds[count] <= frames.size
  require is_offered(path, frames), is_offered(rival, frames), frames.size <= 1 << 48
  decreases count
  claim cost_before(path, frames, bounds[count]) <= cost_before(rival, frames, bounds[count])

  if count > 0 {
    parts_are_cheaper(path, rival, frames, bounds, count - 1)
    (from, to) = (bounds[count - 1], bounds[count])

    part_costs_its_own(path, frames, from, to, to - from)
    part_costs_its_own(rival, frames, from, to, to - from)
    prove is_offered(rival[from..to], frames[from..to])
  }
}

proof fn parts_join(path: [u16?], frames: [Options], bounds: [Int]) {
  require are_cheapest_parts(path, frames, bounds), frames.size <= 1 << 48
  claim is_cheapest(path, frames)

  parts_are_offered(path, frames, bounds, bounds.size - 1)
  prove every rival: List<u16?> {
    if is_offered(rival, frames) {
      cost_before(path, frames, frames.size) <= cost_before(rival, frames, frames.size)
    }
  } by {
    parts_are_cheaper(path, rival, frames, bounds, bounds.size - 1)
  }
}
