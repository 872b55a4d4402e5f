import ./samples { sample_history }

fn verdict(evidence: [Feature]) -> Verdict { judge(sample_history(), [4, 6, 7], evidence) }

expect verdict([]) == :ambiguous([4, 6, 7])
expect verdict([:color(:green)]) == :ambiguous([4, 6])
expect verdict([:color(:green), :region(:mountains)]) == :settled(6)
expect verdict([:color(:blue)]) == :settled(7)

test "clues that disagree rule nothing out" {
  found = verdict([:color(:blue), :region(:wood)])
  expect found == :contradicted
  expect found.still_possible([4, 6, 7]) == [4, 6, 7]
}

test "even a sole candidate has to fit the evidence" {
  expect judge(sample_history(), [4], []) == :settled(4)
  expect judge(sample_history(), [4], [:region(:gull)]) == :contradicted
}
