import ./samples { sample_concepts }

test "two green species differ only in their range" {
  rivals = [4, 6].map(id => sample_concepts()[id])
  expect Facet.all.filter(facet => tells_apart(facet, rivals)) == [:region]
  expect is_decisive(:region(:wood), rivals)
  expect not is_decisive(:color(:green), rivals) and not is_decisive(:color(:red), rivals)
}
