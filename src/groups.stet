// Describes the syllables of a group, such as one town's questions.
import ./melody { Interval, Shape }

pub const outline_size = 10

// The pitch in the middle of each tenth of a syllable, in cents from its speaker's usual pitch.
pub type Outline = [Interval?; outline_size]

// A syllable that has a group. `kept` and `set_aside` are numbers of frames. A point of the outline
// is empty unless its frame is kept, and they're all empty if there's no `shape`.
pub data Row {
  group: Text,
  speaker: Text,
  recording: Size,
  syllable: Size,
  shape: Shape?,
  kept: Size,
  set_aside: Size,
  outline: Outline,
}
