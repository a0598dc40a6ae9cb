// Chooses one candidate, or none, for each frame, so that the whole path costs the least. A frame
// alone may prefer the wrong octave, but leaping there and back costs more than it saves.
part proofs/path

import parallel
import ./candidates { Key, Options, no_key }
import ./cents
import ./dips { is_in_order }

// These are in the candidates' units. A frame with no pitch costs `unvoiced_cost`, and each run of
// voiced frames costs `run_cost`, which keeps a lucky frame of noise from counting as a voice.
pub const unvoiced_cost = 400
const run_cost = 300
const leap_cost_per_octave = 840

// A voice seldom moves more than half a semitone in a frame, so only a faster change is a leap.
// That allowance builds up during a gap, and once it's an octave, the pitch before the gap is
// forgotten.
const cents_per_frame = 50
const remembered_frames = 24

// The cheapest path whose last voiced frame is this one, at this pitch. Its total is counted from
// that of the path with no voiced frames, so unvoiced frames add nothing to it. That path is node
// 0, and of two that cost the same, the one that comes from the earlier node is chosen.
data Node { frame: Size = 0, pitch: u16 = 0, total: Int = 0, previous: Size = 0 }

// The nodes before `recent` are too old to limit a pitch, so only the cheapest of them matters. Of
// the others, `live` has those that a later node could still come from.
data Trail {
  nodes: List<Node> = [Node {}],
  recent: Size = 1,
  cheapest_old: Size = 0,
  live: List<Size> = [],
}

pub spec fn offers(options: Options, pitch: Int) -> Bool {
  any key in options { key != no_key and candidates.pitch_of(key) == pitch }
}

// No pitch is made up, so a frame with no candidates stays unvoiced.
pub spec fn is_offered(path: [u16?], frames: [Options]) -> Bool {
  path.size == frames.size and every n, chosen in path {
    if chosen is some(pitch) { offers(frames[n], pitch) }
  }
}

// The least cost at which a frame offers this pitch.
spec fn price_of(options: Options, pitch: Int) -> Int {
  opaque

  claim every key in options {
    if key != no_key and candidates.pitch_of(key) == pitch { result <= candidates.cost_of(key) }
  }

  claim if offers(options, pitch) {
    any key in options {
      key != no_key and candidates.pitch_of(key) == pitch and result == candidates.cost_of(key)
    }
  }

  var least = 65_535
  for key in options {
    if key != no_key and candidates.pitch_of(key) == pitch {
      least = min(least, Int(candidates.cost_of(key)))
    }
  }

  least
}

// The cost of moving by an interval, to the voiced frame that's `distance` frames later.
spec fn move_cost(interval: Int, distance: Int) -> Int {
  if distance > 24 { return 300 }
  max(interval.abs() - 50 * distance, 0) * 7 / 10 + if distance > 1 { 300 } else { 0 }
}

// The number of the last voiced frame before `end`, or -1.
spec fn last_voiced(path: [u16?], end: Int) -> Int {
  opaque

  require end <= path.size
  claim -1 <= result < max(end, 0) and (result < 0 or path[result] is not none)
  claim every n in result + 1..end { path[n] is none }

  if end <= 0 { -1 } else if path[end - 1] is none { last_voiced(path, end - 1) } else { end - 1 }
}

// What a path's frames before `end` cost, counted from the cost of leaving them all unvoiced.
spec fn cost_before(path: [u16?], frames: [Options], end: Int) -> Int {
  opaque

  require end <= min(path.size, frames.size)
  claim if end <= 0 { result == 0 }

  if end <= 0 { return 0 }
  (n, earlier) = (end - 1, cost_before(path, frames, end - 1))
  pitch = path[n] else return earlier
  last = last_voiced(path, n)
  arrival = if last >= 0 and path[last] is some(before) {
    move_cost(Int(pitch) - before, n - last)
  } else {
    300
  }

  earlier + arrival + price_of(frames[n], pitch) - 400
}

// No other path through the frames' candidates costs less.
pub spec fn is_cheapest(path: [u16?], frames: [Options]) -> Bool {
  opaque

  claim if result { is_offered(path, frames) }

  is_offered(path, frames) and every rival: List<u16?> {
    if is_offered(rival, frames) {
      cost_before(path, frames, frames.size) <= cost_before(rival, frames, frames.size)
    }
  }
}

// Returns each frame's pitch, in cents above 1 Hz. Each core takes a part of the frames at a time.
pub fn smoothest(frames: [Options], part_size: Size = 4096) -> List<u16?> {
  proved require every options in frames { is_in_order(options) }
  claim is_cheapest(result, frames)

  var path = List<u16?>.filled(frames.size, none)
  bounds = part_bounds(frames, part_size)

  // allow(slow-guard): there are only a few bounds.
  parallel.parts(edit path, bounds, (n, edit part) => {
    invariant path.size == frames.size and every at in bounds[n]..path.size { path[at] is none }
    invariant every done in 0..n {
      is_cheapest(path[bounds[done]..bounds[done + 1]], frames[bounds[done]..bounds[done + 1]])
    }

    trace_path(frames[bounds[n]..bounds[n + 1]], edit part)
  })

  proof parts_join(path, frames, bounds)
  path
}

// Cuts the frames into parts of at least `least` each, apart from the last. A cut is only made
// after a gap that no pitch is remembered across, so each part's path can be found by itself.
fn part_bounds(frames: [Options], least: Size) -> List<Int> {
  claim result.size >= 2 and are_cuts(result[..result.size - 1], frames, frames.size)
  claim result[result.size - 1] == frames.size

  var bounds: List<Int> = [0], at = least, gap = 0
  while at < frames.size {
    invariant are_cuts(bounds, frames, min(at, frames.size))
      and 0 <= gap <= at
      and gap < remembered_frames
    invariant every n in at - gap..min(at, frames.size) { frames[n][0] == no_key }

    gap = if frames[at][0] == no_key { gap + 1 } else { 0 }
    at += 1
    if gap == remembered_frames {
      bounds.push(at)
      (at, gap) = (at + least, 0)
    }
  }

  bounds + [frames.size]
}

fn trace_path(frames: [Options], edit path: [u16?]) {
  require path.size == frames.size
  proved require (every options in frames { is_in_order(options) })
    and every chosen in path { chosen is none }
  claim is_cheapest(path, frames)

  // The trail began at frame `start`, where the path so far cost no more than `base`.
  var trail = Trail {}
  spec var start = 0
  spec var base = 0
  trail.nodes.reserve(min(frames.size, 512))
  for frame, options in frames {
    invariant 0 <= start <= frame and is_settled(path, frames, start, base)

    // The nodes are in order, and each is one of its frame's candidates, reached from an earlier
    // node.
    invariant trail.is_sound(frame) and are_linked(trail.nodes, frames, start)

    // Wherever any other path has got to, the trail has a node that does at least as well.
    invariant trail.covers_all(frames, frame, base)

    if options[0] == no_key { continue }

    trail.forget(frame)

    // What came before a long gap can't change what comes after it.
    if trail.recent == trail.nodes.size {
      spec (unmarked, total) = (path, trail.nodes[trail.cheapest_old].total)
      mark(trail.nodes, trail.cheapest_old, edit path)
      proof marking_settles(
        trail.nodes, trail.cheapest_old, unmarked, path, frames, start, base, frame,
      )
      trail.nodes.truncate(1)
      (trail.recent, trail.cheapest_old) = (1, 0)
      spec start = frame
      spec base += total
    }

    spec ready = trail
    trail.add(frame, options)
    proof new_frame_is_covered(ready, trail, frames, frame, base)
  }

  last = trail.cheapest()
  spec unmarked = path
  mark(trail.nodes, last, edit path)
  proof marks_the_cheapest(trail, last, unmarked, path, frames, start, base)
}

// Moves `recent` past the nodes that are too old to limit this frame's pitch.
inline fn Trail.forget(edit self, frame: Size) {
  proved require @is_sound(frame)
  claim @nodes == old @nodes and @is_sound(frame) and @is_current(frame)
  claim every end: End {
    if (old self).covers(end, frame) { @covers(end, frame) }
  }

  while @recent < @nodes.size and frame - @nodes[@recent].frame > remembered_frames {
    if @nodes[@recent].total < @nodes[@cheapest_old].total { @cheapest_old = @recent }
    @recent += 1
  }

  while @live.first() is some(at) and at < @recent { @live.remove(0) }
}

// Adds the nodes for a frame's candidates, apart from those that are outdone.
inline fn Trail.add(edit self, frame: Size, options: Options) {
  proved require @is_sound(frame) and @is_current(frame) and frame < 1 << 48
  proved require is_in_order(options) and options[0] != no_key
  claim @is_sound(frame + 1) and (old self).grows_to(self, frame, options)

  first_new = @nodes.size
  var best = cheapest_way(@nodes, @live, @cheapest_old, frame, options[0])
  @nodes.push(best)
  if @live is [only] and is_steady(@nodes[only], @nodes[@cheapest_old], best, options) {
    proof steady_beats_all(old self, frame, options, best)
    @live[0] = first_new
    prove @has_live_rival(end_of(best)) and @has_live_rival(end_of(@nodes[only]))
    return
  }

  for rank in 1..candidates.most_candidates {
    invariant (old self).has_added(@nodes, frame, options, rank)
    invariant any at in first_new..@nodes.size { @nodes[at] == best }

    if options[rank] == no_key { break }
    node = cheapest_way(@nodes, @live, @cheapest_old, frame, options[rank])
    proof longer_list_arrives_alike(old @nodes, @nodes, @live, @cheapest_old, frame, node.pitch)
    if is_outdone(node, best) { continue }
    if node.total < best.total { best = node }
    @nodes.push(node)
  }

  prove (old self).has_added(@nodes, frame, options, candidates.most_candidates)
  keep_live(@nodes, first_new, best, edit @live)
}

// Drops the live nodes that `best` outdoes, and adds the new ones that it doesn't.
inline fn keep_live(nodes: [Node], first_new: Size, best: Node, edit live: List<Size>) {
  proved require 1 <= first_new <= nodes.size and are_rising(live, 1, first_new)
  proved require best.frame < 1 << 48 and any at in first_new..nodes.size { nodes[at] == best }
  proved require every at in 1..nodes.size {
    if at >= first_new or live.has(at) { is_near(nodes[at], best.frame) }
  }

  claim are_rising(live, 1, nodes.size)
    and every at in live { at >= first_new or (old live).has(at) }
  claim every at in 1..nodes.size {
    if at >= first_new or (old live).has(at) {
      any rival in live { beats(nodes[rival], end_of(nodes[at])) }
    }
  }

  var kept = 0
  for n in 0..live.size {
    invariant live.size == (old live).size
      and 0 <= kept <= n
      and every i in n..live.size { live[i] == (old live)[i] }
    invariant are_rising(live[..kept], 1, if n < live.size { live[n] } else { first_new })
    invariant every i in 0..n { is_accounted_for(nodes, (old live)[i], live[..kept], best) }

    at = live[n]
    if not is_outdone(nodes[at], best) {
      live[kept] = at
      kept += 1
    }
  }

  live.truncate(kept)
  for at in first_new..nodes.size {
    invariant are_rising(live, 1, at)
      and every each in live { each >= first_new or (old live).has(each) }
    invariant every done in 1..at {
      if done >= first_new or (old live).has(done) { is_accounted_for(nodes, done, live, best) }
    }

    if not is_outdone(nodes[at], best) { live.push(at) }
  }
}

// The node at which the cheapest path of all ends.
inline fn Trail.cheapest(self) -> Size {
  proved require @cheapest_old < @recent <= @nodes.size
  claim result < @nodes.size and @nodes[result].total <= @nodes[@cheapest_old].total
  claim every at in @recent..@nodes.size { @nodes[result].total <= @nodes[at].total }

  var last = @cheapest_old
  for at in @recent..@nodes.size {
    if @nodes[at].total < @nodes[last].total { last = at }
  }

  last
}

fn mark(nodes: [Node], last: Size, edit path: [u16?]) {
  proved require last < nodes.size and are_chained(nodes, path.size)
  claim every n, chosen in path {
    chosen
      == if pitch_on(nodes, last, n) is none { (old path)[n] } else { pitch_on(nodes, last, n) }
  }

  var at = last
  while at > 0 {
    invariant at < nodes.size and every n, chosen in path {
      if at > 0 and n <= nodes[at].frame {
        chosen == (old path)[n] and pitch_on(nodes, last, n) == pitch_on(nodes, at, n)
      } else {
        chosen
          == if pitch_on(nodes, last, n) is none { (old path)[n] } else { pitch_on(nodes, last, n) }
      }
    }

    decreases at

    path[nodes[at].frame] = nodes[at].pitch
    at = nodes[at].previous
  }
}

// The node for one of a frame's candidates.
inline fn cheapest_way(
  nodes: [Node],
  live: [Size],
  cheapest_old: Size,
  frame: Size,
  key: Key,
) -> Node {
  proved require cheapest_old < nodes.size
    and -400 * frame <= nodes[cheapest_old].total <= 0
    and frame < 1 << 48
  proved require every at in live {
    at < nodes.size and is_near(nodes[at], frame) and nodes[at].frame < frame
  }

  claim end_of(result) == way_to(nodes, live, cheapest_old, frame, key) and is_near(result, frame)
  spec before = result.total - candidates.cost_of(key) + unvoiced_cost

  claim (result.previous == cheapest_old and before == nodes[cheapest_old].total + run_cost)
    or (live.has(result.previous)
      and before == through(nodes[result.previous], frame, result.pitch))

  pitch = candidates.pitch_of(key)
  var previous = cheapest_old, total = nodes[cheapest_old].total + run_cost
  for n, at in live {
    invariant total == arrival(nodes, live[..n], cheapest_old, frame, pitch)
      and -400 * frame <= total <= run_cost

    by_it = nodes[at].total + step_cost(nodes[at], frame, pitch)
    if by_it < total { (previous, total) = (at, by_it) }
  }

  Node { frame, pitch, total: total + candidates.cost_of(key) - unvoiced_cost, previous }
}

// The cost of going from one voiced frame to the next, with any frames between them unvoiced.
inline fn step_cost(from: Node, frame: Size, pitch: u16) -> Int {
  distance = frame - from.frame
  leap_cost(max(interval(from.pitch, pitch) - cents_per_frame * distance, 0))
    + if distance > 1 { run_cost } else { 0 }
}

inline fn interval(a: u16, b: u16) -> Int { (Int(a) - b).abs() }
inline fn leap_cost(leap: Size) -> Int { leap * leap_cost_per_octave / cents.per_octave }

// Whether every later step costs strictly more by way of `node` than by way of `rival`, which isn't
// before it. A leap from the rival is longer by at most their interval and the allowance between
// them, and rounding adds at most 1.
inline fn is_outdone(node: Node, rival: Node) -> Bool {
  proved require is_near(node, rival.frame)
    and is_near(rival, rival.frame)
    and rival.frame < 1 << 48
  claim if result { node != rival and beats(rival, end_of(node)) }

  farther = interval(node.pitch, rival.pitch) + cents_per_frame * (rival.frame - node.frame)
  node.total - rival.total > leap_cost(farther) + 1
}

// A quick test that `best`, the node of the likeliest candidate, outdoes both the only live node
// and the nodes that the other candidates would get. That's so in most frames of a vowel.
inline fn is_steady(only: Node, oldest: Node, best: Node, options: Options) -> Bool {
  proved require is_near(only, best.frame) and is_near(best, best.frame) and best.frame < 1 << 48
  proved require -400 * best.frame <= oldest.total <= 0
  claim if result {
    beats(best, end_of(only)) and every rank in 1..candidates.most_candidates {
      (pitch, extra) =
        (candidates.pitch_of(options[rank]), candidates.cost_of(options[1]) - unvoiced_cost)
      cheapest = min(through(only, best.frame, pitch), oldest.total + run_cost)
      options[rank] == no_key
        or beats(best, End { frame: best.frame, pitch, total: cheapest + extra })
    }
  }

  if not is_outdone(only, best) { return false }

  // No other candidate costs less than the second, or is farther from the best than `widest`.
  var widest = 0
  for rank in 1..candidates.most_candidates {
    key = options[rank]
    widest =
      max(widest, if key == no_key { 0 } else { interval(candidates.pitch_of(key), best.pitch) })
  }

  extra = Int(candidates.cost_of(options[1])) - unvoiced_cost - best.total

  // From the live node, a leap to one of them is shorter than one from the best by at most this.
  nearer = interval(only.pitch, best.pitch) + cents_per_frame * (best.frame - only.frame)
  only.total + extra > leap_cost(nearer) + 2
    and oldest.total + run_cost + extra > leap_cost(widest) + 1
}

// A tracker that gave up on every frame wouldn't meet `is_cheapest`.
pub proof fn a_clear_frame_is_worth_a_pitch(path: [u16?], frames: [Options], n: Int) {
  require is_cheapest(path, frames), 0 <= n < frames.size <= 1 << 48
  require frames[n][0] != no_key, candidates.cost_of(frames[n][0]) < 100
  claim any chosen in path { chosen is not none }

  if every chosen in path { chosen is none } {
    rival = path.with_item_at(n, candidates.pitch_of(frames[n][0]))
    gap_is_free(rival, frames, 0, n)
  }
}
