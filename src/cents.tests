test "the table has every pitch in hertz, and both ways back to cents agree" {
  for pitch in 0..=20 * per_octave {
    hz = to_hz(pitch)
    expect hz == (F64(pitch) / 1200.0).exp2()
    expect from_hz(hz) == pitch and nearest(hz) == pitch
  }
}

// The proof that `analyze` doesn't panic leaves out `from_hz`, which it only calls on these.
test "every floor and ceiling has a pitch" {
  for hz in 20..=20_000 {
    expect (to_hz(from_hz(F64(hz))) / F64(hz)).is_near(1.0, 0.0003)
  }
}

test "every usual pitch that's accepted has a pitch" (pick: u32) {
  for hz in [1.0, 1_000_000.0, 1.0 + F64(pick) / 4295.0, 1.0 + 1.0 / (1.0 + F64(pick))] {
    expect (to_hz(from_hz(hz)) / hz).is_near(1.0, 0.0003)
  }
}
