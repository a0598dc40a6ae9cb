// Chooses one candidate, or none, for each frame, so that the whole path costs the least. A frame
// alone may prefer the wrong octave, but leaping there and back costs more than it saves.
import parallel
import ./candidates { Options, most_candidates }
import ./cents

// These are in the candidates' units. A frame with no pitch costs `unvoiced_cost`, and each run of
// voiced frames costs `run_cost`, which keeps a lucky frame of noise from counting as a voice.
const unvoiced_cost = 400
const run_cost = 300
const leap_cost_per_octave = 840

// A voice seldom moves more than half a semitone in a frame, so only a faster change is a leap.
// That allowance builds up during a gap, and once it's an octave, the pitch before the gap is
// forgotten.
const cents_per_frame = 50
const remembered_frames = 24

// The cheapest path whose last voiced frame is this one, at this pitch. Its total is counted from
// that of the path with no voiced frames, so unvoiced frames add nothing to it. That path is node
// 0, and of two that cost the same, the one that comes from the earlier node is chosen.
data Node { frame: Size = 0, pitch: u16 = 0, total: Int = 0, previous: Size = 0 }

// Returns each frame's pitch, in cents above 1 Hz. Each core takes a part of the frames at a time.
pub fn smoothest(frames: [Options], part_size: Size = 4096) -> List<u16?> {
  // No pitch is made up, so a frame with no candidates stays unvoiced.
  tested claim result.size == frames.size
  tested claim every n, chosen in result {
    if chosen is some(pitch) {
      any candidate in frames[n].items() { candidate.pitch == pitch }
    }
  }

  var path = List<u16?>.filled(frames.size, none)
  bounds = part_bounds(frames, part_size)

  // allow(slow-guard): there are only a few bounds.
  parallel.parts(
    edit path,
    bounds,
    (n, edit part) => trace_path(frames[bounds[n]..bounds[n + 1]], edit part),
  )
  path
}

// Cuts the frames into parts of at least `least` each, apart from the last. A cut is only made
// after a gap that no pitch is remembered across, so each part's path can be found by itself.
fn part_bounds(frames: [Options], least: Size) -> List<Int> {
  var bounds: List<Int> = [0], at = least, gap = 0
  while at < frames.size {
    gap = if frames[at].count == 0 { gap + 1 } else { 0 }
    at += 1
    if gap == remembered_frames {
      bounds.push(at)
      (at, gap) = (at + least, 0)
    }
  }

  bounds + [frames.size]
}

fn trace_path(frames: [Options], edit path: [u16?]) {
  require path.size == frames.size

  // The nodes before `recent` are too old to limit a pitch, so only the cheapest of them matters.
  // Of the others, `live` has those that a later node could still come from.
  var nodes: List<Node> = [Node {}], recent: Size = 1, cheapest_old: Size = 0, live = List<Size>()
  var offers = [Node {}; most_candidates]
  for frame, options in frames {
    if options.count == 0 { continue }
    while recent < nodes.size and frame - nodes[recent].frame > remembered_frames {
      if nodes[recent].total < nodes[cheapest_old].total { cheapest_old = recent }
      recent += 1
    }

    // What came before a long gap can't change what comes after it.
    if recent == nodes.size {
      mark(nodes, cheapest_old, edit path)
      nodes.truncate(1)
      live.clear()
      (recent, cheapest_old) = (1, 0)
    }

    var best = Node { total: Int.max_value() }
    for n, candidate in options.items() {
      var previous = cheapest_old, total = nodes[cheapest_old].total + run_cost
      for at in live {
        through = nodes[at].total + step_cost(nodes[at], frame, candidate.pitch)
        if (at >= recent) & (through < total) { (previous, total) = (at, through) }
      }

      total += Int(candidate.cost) - unvoiced_cost
      offers[n] = Node { frame, pitch: candidate.pitch, total, previous }
      if total < best.total { best = offers[n] }
    }

    live.retain(at => at >= recent and not is_outdone(nodes[at], best))
    for offer in offers[..options.count] {
      if is_outdone(offer, best) { continue }
      live.push(nodes.size)
      nodes.push(offer)
    }
  }

  for at in recent..nodes.size {
    if nodes[at].total < nodes[cheapest_old].total { cheapest_old = at }
  }

  mark(nodes, cheapest_old, edit path)
}

fn mark(nodes: [Node], last: Size, edit path: [u16?]) {
  var at = last
  while at > 0 {
    path[nodes[at].frame] = nodes[at].pitch
    at = nodes[at].previous
  }
}

// The cost of going from one voiced frame to the next, with any frames between them unvoiced.
fn step_cost(from: Node, frame: Size, pitch: u16) -> Int {
  distance = frame - from.frame
  leap = max((Int(pitch) - from.pitch).abs() - cents_per_frame * distance, 0)
  leap * leap_cost_per_octave / cents.per_octave + if distance > 1 { run_cost } else { 0 }
}

// Whether every later step costs strictly more by way of `node` than by way of `rival`, which isn't
// before it. A leap from the rival is longer by at most their interval and the allowance between
// them. In a steady vowel, that leaves one live node.
fn is_outdone(node: Node, rival: Node) -> Bool {
  farther = (Int(node.pitch) - rival.pitch).abs() + cents_per_frame * (rival.frame - node.frame)
  (node.total - rival.total - 1) * cents.per_octave >= farther * leap_cost_per_octave
}
