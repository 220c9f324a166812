test "each topic has one motive, and every other reason answers an earlier one of its topic" {
  expect Reason.all.filter(it => it.is_motive()) == Topic.all.map(topic => topic.motive)
  expect Topic.all.all(topic => topic.motive.topic == topic)
  for reason in Reason.all {
    answered = reason.answers else continue
    expect answered.topic == reason.topic and Int(answered) < Int(reason)
  }
}

test "staying and going have the same weight to offer" {
  side = each(Side.stay, Side.go)
  expect Topic.all.filter(topic => topic.side == side).sum(topic => Int(topic.weight)) == 6
}
