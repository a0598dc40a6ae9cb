import ./plain

test "a span is centered on its frame, and has to fit" {
  search = Search.of_band(48_000, Settings {})
  expect search.view.stride == 5 and search.span_size() == 401
  expect search.span_start(5) + 200 == 5 * 480 / 5

  // Frame 2 is at sample 192 of the band, and frame 8 is at 768.
  expect search.frames_that_fit(969) == (3, 9) and search.frames_that_fit(968) == (3, 8)

  // Here a span has 400 samples, so those of frames 2 and 8 just reach the ends.
  snug = Search.of_band(50_000, Settings { floor_hz: 63 })
  expect snug.frames_that_fit(1000) == (2, 9) and snug.frames_that_fit(999) == (2, 8)
}

test "any range of frames gets the plain version's candidates, in the same order" {
  // These have 2, 0, 7 and too many whole hops in a window, and none has hops of one size.
  (rate, floor_hz, ceiling_hz) =
    each((3050, 60, 600), (5125, 350, 900), (3050, 21, 300), (170, 20, 42))
  settings = Settings { floor_hz, ceiling_hz }

  // Bursts of two tones, with pauses that split a run or are too short to.
  samples = List.filled_by(rate * 3 / 2, at => {
    ms = at * 1000 / rate
    if ms % 700 < 90 or 400 <= ms < 430 { 0 } else { i16(at % 7 * 3000 + at % 20 * ms / 3) }
  })

  (search, kept, lowest_hz) = if each(false, true) {
    under = if floor_hz == 350 { 175 } else { min(floor_hz, 50) }
    (Search.of_pulses(rate, settings), plain.pulses(samples, rate, floor_hz, ceiling_hz), under)
  } else {
    (Search.of_band(rate, settings), plain.band(samples, rate, floor_hz, ceiling_hz).0, floor_hz)
  }

  first = each(0, 37)
  var found = List.filled(150 - first, candidates.no_options)
  var searched = List.filled(150 - first, false)
  search.find(samples, 64, first, edit found, edit searched)
  for n, options in found {
    start = search.span_start(first + n)
    is_sound = plain.is_sound(samples, (first + n) * rate / 100, rate.ceil_div(floor_hz), 64)
    expect searched[n] == (is_sound and 0 <= start <= kept.size - search.span_size())
    expected = if kept.slice(start, start + search.span_size()) is some(span) and is_sound {
      plain.candidates(plain.differences(span, search.window), F64(rate), lowest_hz, ceiling_hz)
    } else {
      []
    }

    keys = expected.map(each => candidates.key_of(u16(each.pitch), u16(each.cost)))
    expect options.list() == keys + List.filled(6 - keys.size, candidates.no_key)
  }
}
