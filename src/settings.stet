// What a caller may choose. The defaults suit adults' speech.
import ./band { Hertz }
import ./melody { Change, FrameCount }

pub data Settings {
  // The range to search. A frame gets no pitch outside it.
  floor_hz: Hertz = 60,
  ceiling_hz: Hertz = 600,
  // Sound is silence if its swing, from the lowest sample to the highest, is no more than this.
  // The default is 60 dB below full scale.
  silence_swing: u16 = 64,
  // It's also silence if it's this far below the recording's loudest sustained sound.
  silence_below_db: u8 = 35,
  // A syllable with fewer voiced frames than this gets no label. Those set aside don't count.
  min_voiced_frames: FrameCount = 5,
  // A syllable rises or falls if its end is at least this far from its start. It does both if its
  // middle is at least this far above both of them, or below both.
  min_change_cents: Change = 100,
}
