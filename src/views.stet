// The two views of a recording that can be searched: its band, and just the pulses of that band.
import ./band { Band }
import ./flattening { Flattener }

// Sample n of a view is at sample `n * stride` of the recording. The pulses are made from the band,
// so both views have one, and only the pulses have a flattener.
pub type View { pub readonly stride: Size, band: Band, flattener: Flattener? }
  claim @stride == @band.stride
  claim if @flattener is some(flattener) { flattener.band == @band }

pub fn View.of_band(band: Band) -> View { View { stride: band.stride, band, flattener: none } }

pub fn View.of_pulses(flattener: Flattener) -> View {
  View { stride: flattener.band.stride, band: flattener.band, flattener }
}

pub fn View.is_band(self) -> Bool { @flattener is none }

pub fn View.size(self, recording: [i16]) -> Size { recording.size.ceil_div(@stride) }

pub spec fn View.sample(self, recording: [i16], n: Int) -> Int {
  opaque

  claim -32_768 <= result <= 32_767

  match @flattener {
    none => @band.sample(recording, n)
    some(flattener) => flattener.sample(recording, n)
  }
}

// Fills `out` with the view's samples, starting at number `from`.
pub fn View.fill(
  self,
  recording: [i16],
  from: Size,
  edit out: [i16],
  edit scratch: flattening.Scratch,
) {
  require from < @size(recording) and from + out.size <= @size(recording)
  claim every n, sample in out { sample == @sample(recording, from + n) }

  match @flattener {
    none => @band.fill(recording, from, edit out, edit scratch.band)
    some(flattener) => flattener.fill(recording, from, edit out, edit scratch)
  }
}
