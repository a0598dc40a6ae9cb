// Chooses one candidate, or none, for each frame, so that the whole path costs the least. A frame
// alone may prefer the wrong octave, but leaping there and back costs more than it saves.
import parallel
import ./candidates { Key, Options, no_key }
import ./cents

// These are in the candidates' units. A frame with no pitch costs `unvoiced_cost`, and each run of
// voiced frames costs `run_cost`, which keeps a lucky frame of noise from counting as a voice.
const unvoiced_cost = 400
const run_cost = 300
const leap_cost_per_octave = 840

// A voice seldom moves more than half a semitone in a frame, so only a faster change is a leap.
// That allowance builds up during a gap, and once it's an octave, the pitch before the gap is
// forgotten.
const cents_per_frame = 50
const remembered_frames = 24

// The cheapest path whose last voiced frame is this one, at this pitch. Its total is counted from
// that of the path with no voiced frames, so unvoiced frames add nothing to it. That path is node
// 0, and of two that cost the same, the one that comes from the earlier node is chosen.
data Node { frame: Size = 0, pitch: u16 = 0, total: Int = 0, previous: Size = 0 }

spec fn offers(options: Options, pitch: u16) -> Bool {
  any key in options { key != no_key and candidates.pitch_of(key) == pitch }
}

// Every node but the first has a pitch that its frame offered.
spec fn are_offered(nodes: [Node], frames: [Options]) -> Bool {
  every at in 1..nodes.size {
    nodes[at].frame < frames.size and offers(frames[nodes[at].frame], nodes[at].pitch)
  }
}

spec fn is_offered(path: [u16?], frames: [Options]) -> Bool {
  path.size == frames.size and every n, chosen in path {
    if chosen is some(pitch) { offers(frames[n], pitch) }
  }
}

// Returns each frame's pitch, in cents above 1 Hz. A frame's options have to be in order of cost.
// Each core takes a part of the frames at a time.
pub fn smoothest(frames: [Options], part_size: Size = 4096) -> List<u16?> {
  // No pitch is made up, so a frame with no candidates stays unvoiced.
  claim result.size == frames.size
  claim every n, chosen in result {
    if chosen is some(pitch) { offers(frames[n], pitch) }
  }

  var path = List<u16?>.filled(frames.size, none)
  bounds = part_bounds(frames, part_size)

  // allow(slow-guard): there are only a few bounds.
  parallel.parts(
    edit path,
    bounds,
    (n, edit part) => trace_path(frames[bounds[n]..bounds[n + 1]], edit part),
  )
  path
}

// Cuts the frames into parts of at least `least` each, apart from the last. A cut is only made
// after a gap that no pitch is remembered across, so each part's path can be found by itself.
fn part_bounds(frames: [Options], least: Size) -> List<Int> {
  var bounds: List<Int> = [0], at = least, gap = 0
  while at < frames.size {
    gap = if frames[at][0] == no_key { gap + 1 } else { 0 }
    at += 1
    if gap == remembered_frames {
      bounds.push(at)
      (at, gap) = (at + least, 0)
    }
  }

  bounds + [frames.size]
}

fn trace_path(frames: [Options], edit path: [u16?]) {
  require path.size == frames.size
  claim if is_offered(old path, frames) { is_offered(path, frames) }

  // The nodes before `recent` are too old to limit a pitch, so only the cheapest of them matters.
  // Of the others, `live` has those that a later node could still come from.
  var nodes: List<Node> = [Node {}], recent: Size = 1, cheapest_old: Size = 0, live = List<Size>()
  nodes.reserve(min(frames.size, 512))
  for frame, options in frames {
    invariant are_offered(nodes, frames)

    if options[0] == no_key { continue }
    while recent < nodes.size and frame - nodes[recent].frame > remembered_frames {
      if nodes[recent].total < nodes[cheapest_old].total { cheapest_old = recent }
      recent += 1
    }

    while live.first() is some(at) and at < recent { live.remove(0) }

    // What came before a long gap can't change what comes after it.
    if recent == nodes.size {
      mark(nodes, cheapest_old, edit path)
      nodes.truncate(1)
      (recent, cheapest_old) = (1, 0)
    }

    first_new = nodes.size
    var best = cheapest_way(nodes, live, cheapest_old, frame, options[0])
    nodes.push(best)
    if live is [only] and is_steady(nodes[only], nodes[cheapest_old], best, options) {
      live[0] = first_new
      continue
    }

    for key in options[1..] {
      if key == no_key { break }
      node = cheapest_way(nodes, live, cheapest_old, frame, key)
      if is_outdone(node, best) { continue }
      if node.total < best.total { best = node }
      nodes.push(node)
    }

    live.retain(at => not is_outdone(nodes[at], best))
    for at in first_new..nodes.size {
      if not is_outdone(nodes[at], best) { live.push(at) }
    }
  }

  for at in recent..nodes.size {
    if nodes[at].total < nodes[cheapest_old].total { cheapest_old = at }
  }

  mark(nodes, cheapest_old, edit path)
}

fn mark(nodes: [Node], last: Size, edit path: [u16?]) {
  claim every n, chosen in path {
    chosen == (old path)[n]
      or any at in 1..nodes.size { nodes[at].frame == n and chosen == nodes[at].pitch }
  }

  var at = last
  while at > 0 {
    path[nodes[at].frame] = nodes[at].pitch
    at = nodes[at].previous
  }
}

// The node for one of a frame's candidates.
inline fn cheapest_way(
  nodes: [Node],
  live: [Size],
  cheapest_old: Size,
  frame: Size,
  key: Key,
) -> Node {
  pitch = candidates.pitch_of(key)
  var previous = cheapest_old, total = nodes[cheapest_old].total + run_cost
  for at in live {
    through = nodes[at].total + step_cost(nodes[at], frame, pitch)
    if through < total { (previous, total) = (at, through) }
  }

  Node { frame, pitch, total: total + candidates.cost_of(key) - unvoiced_cost, previous }
}

// The cost of going from one voiced frame to the next, with any frames between them unvoiced.
inline fn step_cost(from: Node, frame: Size, pitch: u16) -> Int {
  distance = frame - from.frame
  leap_cost(max(interval(from.pitch, pitch) - cents_per_frame * distance, 0))
    + if distance > 1 { run_cost } else { 0 }
}

inline fn interval(a: u16, b: u16) -> Int { (Int(a) - b).abs() }
inline fn leap_cost(leap: Size) -> Int { leap * leap_cost_per_octave / cents.per_octave }

// Whether every later step costs strictly more by way of `node` than by way of `rival`, which isn't
// before it. A leap from the rival is longer by at most their interval and the allowance between
// them, and rounding adds at most 1.
inline fn is_outdone(node: Node, rival: Node) -> Bool {
  farther = interval(node.pitch, rival.pitch) + cents_per_frame * (rival.frame - node.frame)
  node.total - rival.total > leap_cost(farther) + 1
}

// A quick test that `best`, the node of the likeliest candidate, outdoes both the only live node
// and the nodes that the other candidates would get. That's so in most frames of a vowel.
inline fn is_steady(only: Node, oldest: Node, best: Node, options: Options) -> Bool {
  if not is_outdone(only, best) { return false }

  // No other candidate costs less than the second, or is farther from the best than `widest`.
  var widest = 0
  for key in options[1..] {
    widest =
      max(widest, if key == no_key { 0 } else { interval(candidates.pitch_of(key), best.pitch) })
  }

  extra = Int(candidates.cost_of(options[1])) - unvoiced_cost - best.total

  // From the live node, a leap to one of them is shorter than one from the best by at most this.
  nearer = interval(only.pitch, best.pitch) + cents_per_frame * (best.frame - only.frame)
  only.total + extra > leap_cost(nearer) + 2
    and oldest.total + run_cost + extra > leap_cost(widest) + 1
}
