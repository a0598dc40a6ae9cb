test "the table has every pitch in hertz, and both ways back to cents agree" {
  for pitch in 0..=20 * per_octave {
    hz = to_hz(pitch)
    expect hz == (F64(pitch) / 1200.0).exp2()
    expect from_hz(hz) == pitch and nearest(hz) == pitch
  }
}
