// These are short, since a test runs vector code a lane at a time. test/same_as_plain.sh tries
// more.
test "any recording is traced as the plain version traces it" (seed: u32) {
  expect agrees(seed, 3, 100)
}

test "windows that share their hops get the plain version's scores" (seed: u32) {
  expect scores_agree(seed, 60)
}
