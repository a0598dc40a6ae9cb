// Traces the pitch of a whole recording, frame by frame.
import ./cents { Cents }
import ./frames { SampleRate }
import ./path
import ./search { Search }
import ./settings { Settings }
import ./silence { is_in_silence }

// `position` is the number of the sample at the frame's center.
pub data Frame { position: Size, pitch: Cents? }

// `silence_swing` is the higher of the two levels that the settings gave.
pub type Track { pub readonly frames: List<Frame>, pub readonly silence_swing: u16 }
  claim every j in 0..@frames.size {
    every i in 0..j { @frames[i].position <= @frames[j].position }
  }

pub fn track(samples: [i16], rate: SampleRate, settings: Settings) -> Track {
  claim every n, frame in result.frames {
    frames.is_exact(frame.position, n, rate) and frame.position < samples.size
  }

  claim result.frames.size * rate >= samples.size * 100
  claim result.silence_swing >= settings.silence_swing
  claim every frame in result.frames {
    if is_in_silence(
      samples,
      frame.position,
      2 * rate.ceil_div(settings.floor_hz),
      result.silence_swing,
    ) {
      frame.pitch is none
    }
  }

  positions = frames.positions(samples.size, rate)

  search = Search.new(rate, settings)
  silence_swing = max(
    settings.silence_swing,
    silence.below_loudest(samples, rate, search.reach, settings.silence_below_db),
  )

  pitches = path.smoothest(search.find_all(samples, silence_swing))
  Track {
    frames: List.filled_by(positions.size, n => Frame {
      position: positions[n],
      pitch: pitches[n].map(pitch => Int(pitch)),
    }),
    silence_swing,
  }
}

// The range of the frames whose positions are from `start` up to `end`, which isn't included.
pub fn Track.frames_between(self, start: Int, end: Int) -> (Size, Size) {
  claim result.0 <= result.1 <= @frames.size
  claim every n, frame in @frames {
    (result.0 <= n < result.1) == (start <= frame.position < end)
  }

  to = @frames.partition_point(frame => frame.position < end)
  (@frames[..to].partition_point(frame => frame.position < start), to)
}
