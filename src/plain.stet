// The tracker in its plain form, one frame at a time. It says what the fast modules have to return,
// and only tests call it. It repeats their constants on purpose, so that one slip can't change
// both.
import math { tau }
import ./cents { Cents }
import ./settings { Settings }
import ./sums { scores_of, squared_differences }

pub data Candidate { pitch: Cents, cost: Int }

// Returns each frame's pitch, and the swing that counted as silence.
pub fn track(samples: [i16], rate: Int, settings: Settings) -> (List<Cents?>, u16) {
  (floor, ceiling) = (settings.floor_hz, settings.ceiling_hz)
  positions = List.filled_by((samples.size * 100).ceil_div(rate), n => n * rate / 100)
  reach = rate.ceil_div(floor)
  levels = positions.map(position => level_at(samples, position, reach))
  silence_swing = max(settings.silence_swing, below_loudest(levels, settings.silence_below_db))

  (kept, stride) = band(samples, rate, floor, ceiling)
  whole = View { samples: kept, stride, floor, quarters: 6, silent_swing: silence_swing / 2 }
  flat = pulses(samples, rate, floor, ceiling)
  under = if floor <= 50 { floor } else { max(floor / 2, 50) }
  flattened = View { samples: flat, stride, floor: under, quarters: 5, silent_swing: 0 }
  options = positions.map(position => {
    if not is_sound(samples, position, reach, silence_swing) { return [] }
    heard = whole.candidates_at(position, rate, ceiling)
    weighed(
      allowing_for_short_periods(heard, F64(rate) / F64(stride), ceiling),
      flattened.candidates_at(position, rate, ceiling),
      floor,
    )
  })

  highest = cents.from_hz(F64(ceiling))
  pitches = smoothest(options).map(found => if (found else 0) > highest { none } else { found })
  (pitches, silence_swing)
}

// It has a sample for every `stride` of the recording's. It's searched down to `floor`, in windows
// of this many quarters of that period.
data View { samples: [i16], stride: Int, floor: Int, quarters: Int, silent_swing: u16 }

fn View.candidates_at(self, position: Int, rate: Int, ceiling: Int) -> List<Candidate> {
  longest_period = rate.ceil_div(@floor * @stride)
  window = (longest_period * @quarters / 4).round_up(16)
  size = window + longest_period + 1
  start = position / @stride - size / 2
  span = @samples.slice(start, start + size) else return []
  if swing(span) <= @silent_swing { return [] }
  found = candidates(differences(span, window), F64(rate) / F64(@stride), @floor, ceiling)
  likeliest = found.first() else return []
  middle = span[(size - window) / 2..][..window]
  is_faint = swing(middle) <= @silent_swing * (1000 + 3 * likeliest.cost) / 1000
  found.map(each => Candidate { ..each, cost: each.cost + if is_faint { 400 } else { 0 } })
}

fn swing(samples: [i16]) -> u16 {
  var lowest = samples[0], highest = samples[0]
  for sample in samples {
    (lowest, highest) = (min(lowest, sample), max(highest, sample))
  }

  u16(Int(highest) - Int(lowest))
}

// Whether each stretch of `length` samples around `position` has sound, though an end may cut it.
pub fn is_sound(samples: [i16], position: Int, length: Int, level: u16) -> Bool {
  for start in position + 1 - length..=position {
    if swing(samples[max(start, 0)..min(start + length, samples.size)]) <= level { return false }
  }

  true
}

pub fn level_at(samples: [i16], position: Int, reach: Int) -> u16 {
  before = samples[max(position - reach, 0)..position + 1]
  after = samples[position..min(position + reach + 1, samples.size)]
  min(swing(before), swing(after))
}

pub fn below_loudest(levels: [u16], decibels: u8) -> u16 {
  var loudest: u16 = 0
  for end in 8..=levels.size {
    loudest = max(loudest, levels[end - 8..end].min() else panic("a run of frames is never empty"))
  }

  level = F64(loudest) / F64(10).pow(F64(decibels) / 20.0)
  u16(level.to_int() else panic("a fraction of a level is finite"))
}

// Returns the band's samples, and its stride.
pub fn band(recording: [i16], rate: Int, floor: Int, ceiling: Int) -> (List<i16>, Int) {
  top = max(ceiling, 600)
  stride = max(rate / (16 * top), 1)
  var samples = averaged(recording, rate.ceil_div(5 * top), stride)
  rumble = averaged(samples, rate.ceil_div(2 * floor * stride), 1)
  for at, edit sample in samples { sample = i16((Int(sample) - Int(rumble[at])) / 2) }
  (samples, stride)
}

fn averaged(samples: [i16], reach: Int, stride: Int) -> List<i16> {
  var averages = List<i16>()
  first = samples.first() else return averages
  weight = reach * reach
  var total = weight * first, slope = 0
  for center in -reach..samples.size {
    if center == averages.size * stride { averages.push(i16(total / weight)) }
    behind = Int(samples[max(center - reach, 0)])
    ahead = Int(samples[min(center + reach, samples.size - 1)])
    slope += behind - 2 * Int(samples[max(center, 0)]) + ahead
    total += slope
  }

  averages
}

// Returns the band's pulses, with a sample for each of the band's.
pub fn pulses(recording: [i16], rate: Int, floor: Int, ceiling: Int) -> List<i16> {
  (kept, stride) = band(recording, rate, floor, ceiling)
  top = max(ceiling, 600)
  step = max(rate / (8 * top * stride), 1)
  step_rate = rate / (stride * step)
  half_window = max((step_rate + 800) / 1600, 1) * 16
  reach = max((5 * step_rate).ceil_div(16 * top), 2)

  var found = List<i16>(), frame = 0
  while found.size < kept.size {
    middle = found.size + rate.ceil_div(100 * stride).round_up(16) / 2
    window =
      List.filled_by(2 * half_window, at => kept.get(middle + (at - half_window) * step) else 0)
    var taps = List.filled(8 + 2 * reach - 1, 0.0)
    filter = inverse_filter(window, step_rate)
    for offset in 1 - reach..reach {
      for delay, weight in filter {
        taps[reach - 1 + offset + delay] += F64(reach - offset.abs()) * weight
      }
    }

    frame += 1
    for at in found.size..min(frame * rate / 100 / stride, kept.size) {
      var sum = F32(0.0)
      for n, tap in taps {
        sum += F32(tap / F64(reach * reach)) * F32(kept.get(at + (reach - 1 - n) * step) else 0)
      }

      found.push(i16(sum.to_int_clamped(-32_768, 32_767)))
    }
  }

  found
}

fn inverse_filter(samples: [i16], rate: Int) -> List<F64> {
  tapered = List.filled_by(samples.size, at => {
    from_middle = (F32(at) + 0.5) * (F32(2.0) / F32(samples.size)) - 1.0
    height = 1.0 - from_middle * from_middle
    (F32(samples[at]) * height * height).round().to_int() else panic("a sample is finite")
  })

  matches = List.filled_by(9, delay => {
    var total = 0
    for at in delay..tapered.size { total += tapered[at] * tapered[at - delay] }
    angle = tau * 40.0 * F64(delay) / F64(rate)
    F64(total) * (-0.5 * angle * angle).exp()
  })

  var filter: List<F64> = [1.0], error = matches[0] * 1.003 + 1.0
  for size in 1..=8 {
    var missed = 0.0
    for delay, weight in filter { missed += weight * matches[size - delay] }
    (reflection, shorter) = (-missed / error, filter + [0.0])
    filter = List.filled_by(size + 1, delay => shorter[delay] + reflection * shorter[size - delay])
    error *= 1.0 - reflection * reflection
  }

  filter.map(weight => weight * (matches[0] / error).sqrt())
}

pub fn differences(span: [i16], window: Size) -> List<Int> {
  require window <= span.size < 1 << 20
  claim result == scores_of(span, window)

  longest = span.size - window
  List.filled_by(longest + 1, lag => {
    start = (longest - lag) / 2
    var score = 0
    for at in start..start + window {
      invariant score == squared_differences(span, start, at, lag)

      difference = Int(span[at]) - Int(span[at + lag])
      score += difference * difference
    }

    score
  })
}

pub fn candidates(scores: [Int], band_rate: F64, floor: Int, ceiling: Int) -> List<Candidate> {
  (lowest, highest) = (cents.from_hz(F64(floor)), cents.from_hz(F64(ceiling)))
  var found = dips(scores, band_rate)
  charge_echoes(edit found)
  found.sort_by(dip => dip.cost)
  if found.first() is some(best) and best.pitch > highest { found.truncate(1) }
  found.retain(dip => lowest <= dip.pitch <= highest + 1200)
  found.truncate(6)
  found
}

fn dips(scores: [Int], band_rate: F64) -> List<Candidate> {
  var found = List<Candidate>(), total = 0.0
  for lag in 1..scores.size - 1 {
    (before, here, after) = (scores[lag - 1], scores[lag], scores[lag + 1])
    total += F64(here)
    if here >= before or here > after { continue }

    shift = F64(before - after) / F64(2 * (before - 2 * here + after))
    bottom = max(F64(here) - F64(before - after) * shift / 4.0, 0.0)
    cost = (1000.0 * bottom * F64(lag) / total).to_int() else panic("a dip follows a higher score")
    if cost <= 700 {
      found.push(Candidate { pitch: cents.from_hz(band_rate / (F64(lag) + shift)), cost })
    }
  }

  found
}

fn charge_echoes(edit found: [Candidate]) {
  var deepest = (found.first() else return).cost
  for edit dip in found[1..] {
    lead = max(deepest - dip.cost, 0)
    deepest = min(deepest, dip.cost)
    dip.cost += 160 * max(80 - lead, 0) / 80
  }
}

pub fn allowing_for_short_periods(
  heard: [Candidate],
  band_rate: F64,
  ceiling: Int,
) -> List<Candidate> {
  if band_rate >= 13.0 * cents.to_hz(cents.from_hz(F64(ceiling))) { return copy heard }
  short = heard.filter(
    each => each.pitch > cents.from_hz(band_rate / 17.0) and each.cost < heard[0].cost + 140
  )
  found = heard.map(each => {
    is_longer = short.any(other => other.pitch > each.pitch)
    Candidate { ..each, cost: each.cost + if is_longer { 140 } else { 0 } }
  })

  found.sorted_by(each => (each.cost, -each.pitch))
}

pub fn weighed(heard: [Candidate], of_pulses: [Candidate], floor: Int) -> List<Candidate> {
  if heard.is_empty() or of_pulses.is_empty() { return copy heard }

  (best, lowest) = (of_pulses[0], cents.from_hz(F64(floor)))
  overtones = heard.filter(each => {
    best.cost < min(150, 8 * each.cost)
      and each.pitch > best.pitch
      and not of_pulses.any(other => are_same(other, each) and other.cost < 600)
  })

  lead = heard.first_where(each => not overtones.has(each)) else best
  var found = heard.filter(each => best.pitch >= lowest or not overtones.has(each)).map(each => {
    if overtones.has(each) {
      return Candidate { ..each, cost: max(each.cost, best.cost + 100) }
    }

    pulse = of_pulses.first_where(other => are_same(other, each)) else return each
    price = pulse.cost + if each.pitch == lead.pitch { 40 } else { 0 }
    factor = if each.pitch < 9875 { 1 } else { 4 }
    is_fair = pulse.cost < 400 and pulse.cost < factor * each.cost + 100
    Candidate {
      pitch: if is_fair and (pulse.pitch - each.pitch).abs() > 10 {
        pulse.pitch
      } else {
        each.pitch
      },
      cost: if each.pitch >= lead.pitch { min(each.cost, price) } else { each.cost },
    }
  })

  if best.cost < 400 and not heard.any(each => are_same(each, best)) {
    found.push(Candidate { ..best, cost: best.cost + 40 })
  }

  found.retain(each => each.pitch >= lowest)
  found.sort_by(each => (each.cost, -each.pitch))
  found.truncate(6)
  found
}

fn are_same(a: Candidate, b: Candidate) -> Bool { (a.pitch - b.pitch).abs() <= 150 }

data Node { frame: Size, pitch: Cents, total: Int, previous: Size? }

pub fn smoothest(frames: [List<Candidate>]) -> List<Cents?> {
  var nodes = List<Node>(), recent: Size = 0, cheapest_old: Size? = none
  for frame, options in frames {
    while recent < nodes.size and frame - nodes[recent].frame > 24 {
      if nodes[recent].total < total_at(nodes, cheapest_old) { cheapest_old = recent }
      recent += 1
    }

    earlier = nodes.size
    for candidate in options {
      var previous = cheapest_old, total = total_at(nodes, cheapest_old) + 300
      for at in recent..earlier {
        through = nodes[at].total + step_cost(nodes[at], frame, candidate.pitch)
        if through < total { (previous, total) = (at, through) }
      }

      total += candidate.cost - 400
      nodes.push(Node { frame, pitch: candidate.pitch, total, previous })
    }
  }

  var last = cheapest_old
  for at in recent..nodes.size {
    if nodes[at].total < total_at(nodes, last) { last = at }
  }

  var path = List<Cents?>.filled(frames.size, none)
  while last is some(at) {
    path[nodes[at].frame] = nodes[at].pitch
    last = nodes[at].previous
  }

  path
}

fn total_at(nodes: [Node], at: Size?) -> Int {
  if at is some(n) { nodes[n].total } else { 0 }
}

fn step_cost(from: Node, frame: Size, pitch: Cents) -> Int {
  distance = frame - from.frame
  leap = max((pitch - from.pitch).abs() - 50 * distance, 0)
  leap * 840 / 1200 + if distance > 1 { 300 } else { 0 }
}
