import ../fingerprints { PointHasher }

test "the lookalikes do have one hash" {
  expect lookalike(1) == lookalike(1) and lookalike(1) != lookalike(2)
  expect PointHasher(0).hash(lookalike(1)) == PointHasher(0).hash(lookalike(2))
}
