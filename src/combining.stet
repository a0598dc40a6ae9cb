// Combines what the two searches found into the candidates that the path chooses from.
import parallel
import ./candidates { Options, Range, no_key }
import ./dips { are_valid, is_from }
import ./short_periods
import ./weighing

// Returns a frame's candidates, given the band's as `heard`.
pub fn combined(heard: Options, pulses: Options, range: Range) -> Options {
  claim if are_valid(heard, range) { are_valid(result, range) }

  // No pitch is made up, and the pulses alone never give a frame one.
  claim if heard[0] == no_key { result == heard }
  claim every key in result { key == no_key or is_from(heard, key) or is_from(pulses, key) }

  weighing.weighed(short_periods.allowed_for(heard, range), pulses, range)
}

pub spec fn all_combined(heard: [Options], pulses: [Options], range: Range) -> [Options] {
  opaque

  require pulses.size == heard.size
  claim result.size == heard.size
  claim every n, options in result { options == combined(heard[n], pulses[n], range) }

  range_list(0, heard.size).map(n => combined(heard[n], pulses[n], range))
}

const part_size = 4096

// Combines every frame's candidates, in `heard`. Each core takes a part of the frames at a time.
pub fn combine_all(edit heard: [Options], pulses: [Options], range: Range) {
  require pulses.size == heard.size
  claim heard == all_combined(old heard, pulses, range)

  parallel.each_index(heard.size.ceil_div(part_size), part => {
    invariant every n, options in heard {
      options
        == if n < part * part_size {
          combined((old heard)[n], pulses[n], range)
        } else {
          (old heard)[n]
        }
    }

    for n, edit options in heard.chunk_up_to(part, part_size) {
      options = combined(options, pulses[part * part_size + n], range)
    }
  })
}
