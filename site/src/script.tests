test "no two questions read alike" {
  expect Set.of(Reason.all.map(it => conversation(it).question)).size == Reason.all.size
}
