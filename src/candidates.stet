// Finds the pitches that a frame might have. Each is a dip in the difference scores, measured
// against the average score of the shorter lags, as in YIN (de Cheveigné and Kawahara, 2002).
// Sixteen frames are done side by side, one in each lane.
import masks
import ./band { Hertz }
import ./cents { Cents }
import ./rows { lanes }
import ./scores { Row, Tile, tile_lags, zeros }

// A key holds a candidate: the complement of its cost, above its pitch in cents above 1 Hz. So a
// larger key is likelier, or is as likely and higher. Costs are in thousandths. A dip's is about 0
// if the sound repeats exactly, and 1000 for noise.
pub type Key = u32

pub const no_key: Key = 0

pub inline fn key_of(pitch: u16, cost: u16) -> Key { (u32(~cost) << 16) | u32(pitch) }
pub inline fn pitch_of(key: Key) -> u16 { u16(key & 0xffff) }
pub inline fn cost_of(key: Key) -> u16 { u16(~key >> 16) }

pub const most_candidates = 6
const worst_cost = 700

// What repeats after one period also repeats after two or three. So a dip that's no deeper than one
// at a higher pitch is probably its echo, and costs `echo_cost` more. That charge fades as the dip
// gets deeper than the other, and is gone when it leads by `echo_margin`.
const echo_cost = 160
const echo_margin = 80

// Any cost above the worst is held as this.
type Cost = i32 where 0 <= it <= worst_cost + 1

// A frame's candidates, with the likeliest first, and then `no_key` for any room that's left.
pub type Options = [Key; most_candidates]

pub const no_options: Options = [no_key; most_candidates]

// A dip in each lane, with the scores around it and the total of those up to it.
data Dips {
  lag: Row = zeros,
  before: Row = zeros,
  here: Row = zeros,
  after: Row = zeros,
  total: Row = zeros,
}

pub type Finder {
  band_rate: F64,
  lowest: Cents,
  highest: Cents,
  // The last tile's scores, after the two before them, and the total of the scores up to each.
  recent: [Row; 2 + tile_lags] = [zeros; 2 + tile_lags],
  totals: [Row; 1 + tile_lags] = [zeros; 1 + tile_lags],
  // Item n has each lane's nth dip, counting from the highest pitch down.
  dips: List<Dips> = [],
  counts: [u32; lanes] = [0; lanes],
}

pub fn Finder.new(band_rate: F64, floor: Hertz, ceiling: Hertz) -> Finder {
  Finder { band_rate, lowest: cents.from_hz(F64(floor)), highest: cents.from_hz(F64(ceiling)) }
}

// A dip is only worth noting if its bottom, times its lag, times this, may be below the total. The
// extra thousandth is far more than any rounding.
const screen = 1000.0 / F64(worst_cost + 2)

// Notes the dips in the next tile of scores, in the lanes that have a bit in `wanted`. A dip needs
// a score on each side of it, so this keeps one lag behind.
pub inline fn Finder.scan(edit self, first_lag: Int, tile: Tile, wanted: u16) {
  var here = copy @recent[tile_lags + 1], total = copy @totals[tile_lags], rise = [0.0; lanes]
  for k in 0..lanes { rise[k] = here[k] - @recent[tile_lags][k] }
  for k in 0..lanes {
    (@recent[0][k], @recent[1][k]) = (@recent[tile_lags][k], here[k])
  }

  var scale = [F64(first_lag - 1) * screen; lanes], found = [u64(0); tile_lags / 4]
  var falling = masks.bitmask_x16(k => rise[k] < 0.0)
  for n in 0..tile_lags {
    var least = [0.0; lanes]
    for k in 0..lanes {
      next_rise = tile[n][k] - here[k]
      total[k] += here[k]

      // A parabola's bottom is at most an eighth of its bend below its lowest score.
      least[k] = (rise[k] - next_rise).mul_add(0.125, here[k]) * scale[k]
      (here[k], rise[k], scale[k]) = (tile[n][k], next_rise, scale[k] + screen)
    }

    was_falling = falling
    falling = masks.bitmask_x16(k => rise[k] < 0.0)
    deep = masks.bitmask_x16(k => least[k] < total[k])
    found[n / 4] |= u64(was_falling & ~falling & deep & wanted) << (lanes * (n % 4))
    for k in 0..lanes { @recent[n + 2][k] = here[k] }
    for k in 0..lanes { @totals[n + 1][k] = total[k] }
  }

  for group, all_bits in found {
    var bits = all_bits
    while bits != 0 {
      bit = masks.first_set_bit(bits)
      bits = masks.clear_first_set_bit(bits)
      @note(first_lag - 1, 4 * group + bit / lanes, bit % lanes)
    }
  }
}

// Notes lane k's dip at item n of the scan that began at `first_lag`.
inline fn Finder.note(edit self, first_lag: Int, n: Size, k: Size) {
  if @counts[k] == @dips.size { @dips.grow_by(4, Dips {}) }
  edit dips = @dips[@counts[k]]
  @counts[k] += 1
  dips.lag[k] = F64(first_lag + n)
  dips.before[k] = @recent[n][k]
  dips.here[k] = @recent[n + 1][k]
  dips.after[k] = @recent[n + 2][k]
  dips.total[k] = @totals[n + 1][k]
}

// Returns a row of each lane's likeliest candidate, then one of its next, and so on. It's then
// ready for the next batch.
pub simd fn Finder.finish(edit self) -> [[Key; lanes]; most_candidates] {
  var most: u32 = 0
  for k in 0..lanes { most = max(most, @counts[k]) }

  var best = [[no_key; lanes]; most_candidates], likeliest = [no_key; lanes]
  var deepest = [i32(worst_cost + echo_margin); lanes]
  for number, dips in @dips[..most] {
    var costs = [i32(0); lanes], pitches = [i32(0); lanes], keys = [no_key; lanes]
    for k in 0..lanes {
      (before, here, after) = (dips.before[k], dips.here[k], dips.after[k])

      // A period is seldom a whole number of samples, so take the bottom of a parabola through the
      // three scores. That's within half a sample of the lag, and may come out a little below 0.
      shift = (before - after) / (2.0 * (before - 2.0 * here + after))
      bottom = here - (before - after) * shift / 4.0
      cost = 1000.0 * bottom * dips.lag[k] / dips.total[k]
      costs[k] = i32(cost.to_int_clamped(0, worst_cost + 1))
      pitches[k] = i32(cents.nearest(@band_rate / (dips.lag[k] + shift)))
    }

    for k in 0..lanes {
      is_dip = (u32(number) < @counts[k]) & (costs[k] <= worst_cost)
      key = if is_dip {
        key_of(u16(pitches[k]), u16(charged(costs[k], deepest[k])))
      } else {
        no_key
      }

      deepest[k] = if is_dip { min(deepest[k], costs[k]) } else { deepest[k] }
      likeliest[k] = max(likeliest[k], key)
      is_in_range = (i32(@lowest) <= pitches[k]) & (pitches[k] <= i32(@highest))
      keys[k] = if is_in_range { key } else { no_key }
    }

    for rank in 0..most_candidates {
      for k in 0..lanes {
        (best[rank][k], keys[k]) = (max(best[rank][k], keys[k]), min(best[rank][k], keys[k]))
      }
    }
  }

  // A whistle, or a voice above the ceiling, would otherwise be traced an octave or more too low.
  for rank in 0..most_candidates {
    for k in 0..lanes {
      best[rank][k] = if i32(pitch_of(likeliest[k])) > i32(@highest) {
        no_key
      } else {
        best[rank][k]
      }
    }
  }

  (@recent[tile_lags], @recent[tile_lags + 1], @totals[tile_lags]) = (zeros, zeros, zeros)
  @counts = [0; lanes]
  best
}

// `deepest` is the least cost of the dips at higher pitches.
inline fn charged(cost: Cost, deepest: i32) -> i32 {
  lead = deepest.clamp(cost, cost + echo_margin) - cost
  cost + (echo_margin - lead) * (echo_cost / echo_margin)
}
