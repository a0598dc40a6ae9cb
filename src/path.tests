import random
import ./cents { Cents }
import ./plain { Candidate }

const low = 8400
const high = 9600

// Frames that offer both octaves, at these costs.
fn octaves(count: Size, low_cost: u16, high_cost: u16) -> List<List<Candidate>> {
  List.filled(count, [
    Candidate { pitch: low, cost: low_cost },
    Candidate { pitch: high, cost: high_cost },
  ])
}

fn chosen(frames: [List<Candidate>], part_size: Size = 4096) -> List<Cents?> {
  smoothest(frames.map(items => options_of(items)), part_size)
    .map(choice => choice.map(pitch => Int(pitch)))
}

fn options_of(items: [Candidate]) -> Options {
  var options = candidates.no_options
  for n, item in likeliest_first(items) {
    options[n] = candidates.key_of(u16(item.pitch), u16(item.cost))
  }

  options
}

fn likeliest_first(items: [Candidate]) -> List<Candidate> { items.sorted_by(item => item.cost) }

fn gap(count: Size) -> List<List<Candidate>> { List.filled(count, List<Candidate>()) }

fn held(count: Size, pitch: Cents?) -> List<Cents?> { List.filled(count, pitch) }

test "a few frames that prefer the wrong octave are overruled" {
  expect chosen(octaves(9, 180, 20) + octaves(4, 20, 200) + octaves(9, 180, 20)) == held(22, high)
  expect chosen(octaves(9, 20, 600) + octaves(4, 90, 20) + octaves(9, 20, 600)) == held(22, low)
}

test "the octave is remembered across a short gap, and not across a long one" {
  (clear, doubtful) = (octaves(9, 20, 600), octaves(6, 50, 20))
  expect chosen(clear + gap(8) + doubtful) == held(9, low) + held(8, none) + held(6, low)
  expect chosen(clear + gap(25) + doubtful) == held(9, low) + held(25, none) + held(6, high)
}

test "a lucky frame isn't a voice, and a poor frame doesn't break one" {
  expect chosen(gap(3) + octaves(1, 200, 600) + gap(3)) == held(7, none)
  expect chosen(octaves(3, 20, 600) + octaves(1, 500, 600) + octaves(3, 20, 600)) == held(7, low)
  expect chosen([]).is_empty()
}

// The cost of any path, added up frame by frame.
fn cost_of(frames: [List<Candidate>], path: [Cents?]) -> Int {
  var total = 0, last_pitch: Int? = none, unvoiced = 0
  for n, choice in path {
    pitch = choice else {
      total += 400
      unvoiced += 1
      continue
    }

    offers = frames[n].filter(each => each.pitch == pitch).map(each => each.cost)
    total += offers.min() else panic("the pitch wasn't offered")
    if last_pitch is none or unvoiced > 0 { total += 300 }
    if last_pitch is some(before) and unvoiced < 24 {
      total += max((pitch - before).abs() - 50 * (unvoiced + 1), 0) * 7 / 10
    }

    (last_pitch, unvoiced) = (pitch, 0)
  }

  total
}

// Tries every way to finish a path.
fn least_cost(frames: [List<Candidate>], start: List<Cents?>) -> Int {
  options = frames.get(start.size) else return cost_of(frames, start)
  var least = least_cost(frames, start + held(1, none))
  for option in options {
    least = min(least, least_cost(frames, start + held(1, option.pitch)))
  }

  least
}

test "no other path costs less" (seed: u32) {
  var rng = random.new(seed), frames = List<List<Candidate>>()
  for _ in 0..5 {
    if rng.chance(0.4) { frames.append(gap(rng.below(28))) }
    frames.push(List.filled_by(1 + rng.below(2), _ => {
      Candidate {
        pitch: 7000 + 600 * rng.below(5) + rng.below(150),
        cost: u16(rng.below(3) * rng.below(250)),
      }
    }))
  }

  expect cost_of(frames, chosen(frames)) == least_cost(frames, [])
}

// Coarse pitches and costs make many ties, which have to be broken in the same way.
test "the path is the plain version's" (seed: u32) {
  var rng = random.new(seed), frames = List<List<Candidate>>()
  (pitch_step, cost_step) = (rng.between(1, 12) * 25, rng.between(1, 20) * 5)
  for _ in 0..60 {
    if rng.chance(0.15) { frames.append(gap(rng.below(28))) }
    frames.push(List.filled_by(rng.below(7), _ => Candidate {
      pitch: 7000 + pitch_step * rng.below(14),
      cost: cost_step * rng.below(860 / cost_step),
    }))
  }

  offered = frames.map(items => likeliest_first(items))
  expect chosen(frames) == plain.smoothest(offered)
  expect chosen(frames, rng.below(20)) == plain.smoothest(offered)
}

test "a cut between parts doesn't make a path forget its pitch too soon" {
  frames = octaves(9, 20, 600) + gap(each(22..=25)) + [[Candidate { pitch: low + 3600, cost: 0 }]]
  expect chosen(frames, each(0..12)) == chosen(frames)
}

// A steady voice and its echoes, whose costs are near those at which they're just ruled out.
test "the path through a vowel is the plain version's" (seed: u32) {
  var rng = random.new(seed), pitch = 9000
  (wobble, spread) = (rng.between(1, 90), rng.between(1, 120))
  frames = List.filled_by(80, _ => {
    pitch += rng.between(-wobble, wobble)
      + if rng.chance(0.04) { 1200 * (pitch - 9000).sign() * -1 } else { 0 }
    likeliest_first([0, -1200, -1902, 1200, 100][..rng.between(1, 5)].map(interval => Candidate {
      pitch: pitch + interval,
      cost: (if interval == 0 { 0 } else { 30 }) + rng.below(spread),
    }))
  })

  expect chosen(frames) == plain.smoothest(frames)
}

test "the quick test for a steady frame only rules out nodes that are outdone" (seed: u32) {
  var rng = random.new(seed)
  for _ in 0..40 {
    only = Node { frame: rng.between(8, 9), pitch: 9000, total: -rng.below(3000) }
    (nodes, pitch) = ([Node {}, only], 9000 + rng.between(-80, 80))
    options = options_of([0, -1200, 700][..rng.between(1, 3)].map(interval => Candidate {
      pitch: pitch + interval,
      cost: rng.below(150),
    }))

    best = cheapest_way(nodes, [1], 0, 10, options[0])
    if not is_steady(only, Node {}, best, options) { continue }
    expect is_outdone(only, best)
    for key in options[1..].filter(each => each != no_key) {
      expect is_outdone(cheapest_way(nodes, [1], 0, 10, key), best)
    }
  }
}
