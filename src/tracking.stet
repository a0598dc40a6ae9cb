// Traces the pitch of a whole recording, frame by frame.
import ./band { Band, Hertz }
import ./candidates { Candidate, Search }
import ./cents { Cents }
import ./frames { SampleRate }
import ./path
import ./silence { is_silent }

pub data Settings {
  // The range to search. A frame gets no pitch outside it.
  floor_hz: Hertz = 60,
  ceiling_hz: Hertz = 600,
  // Sound is silence if its swing, from the lowest sample to the highest, is no more than this.
  // The default is 60 dB below full scale.
  silence_swing: u16 = 64,
  // It's also silence if it's this far below the loudest vowel of the recording.
  silence_below_db: u8 = 35,
}

// `position` is the number of the sample at the frame's center.
pub data Frame { position: Size, pitch: Cents? }

// `silence_swing` is the higher of the two levels that the settings gave.
pub data Track { frames: List<Frame>, silence_swing: u16 }

pub fn track(samples: [i16], rate: SampleRate, settings: Settings) -> Track {
  positions = frames.positions(samples.size, rate)

  // Each side of a frame is a whole period of the lowest pitch, so a voice has a pulse in both.
  reach = rate.ceil_div(settings.floor_hz)
  levels = positions.map(position => silence.level_at(samples, position, reach))
  silence_swing =
    max(settings.silence_swing, silence.below_loudest(levels, settings.silence_below_db))

  kept = band.of(samples, rate, settings.floor_hz, settings.ceiling_hz)
  search = Search.new(rate, kept.stride, settings.floor_hz, settings.ceiling_hz)
  options = List.filled_by(positions.size, n => {
    if levels[n] <= silence_swing { return [] }
    candidates_at(kept, search, positions[n], silence_swing)
  })

  pitches = path.smoothest(options)
  Track {
    frames: List.filled_by(positions.size, n => Frame {
      position: positions[n],
      pitch: pitches[n],
    }),
    silence_swing,
  }
}

fn candidates_at(
  kept: Band,
  search: Search,
  position: Size,
  silence_swing: u16,
) -> List<Candidate> {
  span = search.span(kept, position) else return []

  // An "s" is loud, but may leave nothing in the band except the room's hum.
  if 2 * Int(silence.swing(span)) <= silence_swing { return [] }
  search.candidates(span)
}
