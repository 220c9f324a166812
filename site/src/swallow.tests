test "each lean has its own mark on the dial, on the side that she would choose" {
  marks = List.filled_by(13, at => heading_for(at - 6))
  expect marks
    == [-90.0, -80.0, -70.0, -60.0, -50.0, -40.0, 0.0, 40.0, 50.0, 60.0, 70.0, 80.0, 90.0]
}

test "a tremble never takes it halfway to the next mark" (milliseconds: u32) {
  expect tremble(F64(milliseconds)).abs() < 5.0
}

test "from any mark it comes to rest on any other within five seconds, on fast and slow screens" {
  frames_a_second = each(20, 60, 240)
  for from in -6..=6 {
    for to in -6..=6 {
      var swing = Swing { heading: heading_for(from) }
      for _ in 0..5 * frames_a_second { swing.advance(heading_for(to), 1.0 / F64(frames_a_second)) }
      expect swing == Swing { heading: heading_for(to) }
    }
  }
}

test "the swallow's beak points the way that the arrow does" {
  (heading, beak, tip) = each((90.0, "78.0,", "118.0,"), (-90.0, "-78.0,", "-118.0,"))
  expect facets(heading).any(it => it.outline.starts_with(beak))
  expect arrow_outline(heading).starts_with(tip)
}
