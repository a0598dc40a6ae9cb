// Chooses one candidate, or none, for each frame, so that the whole path costs the least. A frame
// alone may prefer the wrong octave, but leaping there and back costs more than it saves.
import ./candidates { Options }
import ./cents { Cents }

// These are in the candidates' units. A frame with no pitch costs `unvoiced_cost`, and each run of
// voiced frames costs `run_cost`, which keeps a lucky frame of noise from counting as a voice.
const unvoiced_cost = 400
const run_cost = 300
const leap_cost_per_octave = 840

// A voice seldom moves more than half a semitone in a frame, so only a faster change is a leap.
// That allowance builds up during a gap, and once it's an octave, the pitch before the gap is
// forgotten.
const cents_per_frame = 50
const remembered_frames = 24

// The cheapest path whose last voiced frame is this one, at this pitch. Its total is counted from
// that of the path with no voiced frames, so unvoiced frames add nothing to it.
data Node { frame: Size, pitch: Cents, total: Int, previous: Size? }

pub fn smoothest(frames: [Options]) -> List<Cents?> {
  // No pitch is made up, so a frame with no candidates stays unvoiced.
  claim result.size == frames.size
  claim every n, chosen in result {
    if chosen is some(pitch) {
      any candidate in frames[n].items() { candidate.pitch == pitch }
    }
  }

  // The nodes before `recent` are too old to limit a pitch, so only the cheapest of them matters.
  var nodes = List<Node>(), recent: Size = 0, cheapest_old: Size? = none
  for frame, options in frames {
    while recent < nodes.size and frame - nodes[recent].frame > remembered_frames {
      if nodes[recent].total < total_at(nodes, cheapest_old) { cheapest_old = recent }
      recent += 1
    }

    earlier = nodes.size
    for candidate in options.items() {
      var previous = cheapest_old, total = total_at(nodes, cheapest_old) + run_cost
      for at in recent..earlier {
        through = nodes[at].total + step_cost(nodes[at], frame, candidate.pitch)
        if through < total { (previous, total) = (at, through) }
      }

      total += Int(candidate.cost) - unvoiced_cost
      nodes.push(Node { frame, pitch: candidate.pitch, total, previous })
    }
  }

  var last = cheapest_old
  for at in recent..nodes.size {
    if nodes[at].total < total_at(nodes, last) { last = at }
  }

  var path = List<Cents?>.filled(frames.size, none)
  while last is some(at) {
    path[nodes[at].frame] = nodes[at].pitch
    last = nodes[at].previous
  }

  path
}

fn total_at(nodes: [Node], at: Size?) -> Int {
  if at is some(n) { nodes[n].total } else { 0 }
}

// The cost of going from one voiced frame to the next, with any frames between them unvoiced.
fn step_cost(from: Node, frame: Size, pitch: Cents) -> Int {
  distance = frame - from.frame
  leap = max((pitch - from.pitch).abs() - cents_per_frame * distance, 0)
  leap * leap_cost_per_octave / cents.per_octave + if distance > 1 { run_cost } else { 0 }
}
