// How far outside a reason's card a point is. It's 0 on the edge, and negative inside.
fn clearance(point: Point, reason: Reason) -> F64 {
  middle = place(reason)
  max((point.x - middle.x).abs() - card_width / 2.0, (point.y - middle.y).abs() - card_height / 2.0)
}

fn point_along(curve: Thread, t: F64) -> Point {
  u = 1.0 - t
  weighted = [
    (curve.start, u * u * u),
    (curve.leaving, 3.0 * u * u * t),
    (curve.arriving, 3.0 * u * t * t),
    (curve.end, t * t * t),
  ]
  Point(weighted.sum(it => it.0.x * it.1), weighted.sum(it => it.0.y * it.1))
}

// The cards that could be in the web along with this one, which is all but its question's other
// answer.
fn beside(reason: Reason) -> List<Reason> {
  Reason.all.filter(it => question_of(it) != question_of(reason))
}

test "both answers to a question hang in the same place" {
  expect Reason.all.all(it => place(it) == place(question_of(it)))
}

test "every card is inside the picture, and no two overlap" {
  for reason in Reason.all {
    here = place(reason)
    expect card_width / 2.0 < here.x < width - card_width / 2.0
    expect card_height / 2.0 < here.y < height - card_height / 2.0
    for other in beside(reason) {
      there = place(other)
      expect (here.x - there.x).abs() > card_width or (here.y - there.y).abs() > card_height
    }
  }
}

test "a thread's route suits the rows of its cards" {
  objection = each(objections)
  (from, to) = (objection.from, objection.to)
  rows_down = row(to) - row(from)
  expect match route(from, to) {
    :direct | :half_circle => rows_down.abs() == 1
    :slung_below(_) => rows_down == 0
    :between(left, right) => rows_down == -2 and [left, right].all(it => row(it) == row(to) + 1)
    :down_the_middle => rows_down > 1
    :up_beside_the_column => rows_down < -1
  }
}

test "a thread runs from its objection to its target, and passes behind no card" {
  for objection in objections {
    curve = thread(objection.from, objection.to)
    expect clearance(curve.start, objection.from).abs() < 0.01
    expect clearance(curve.end, objection.to).abs() < 0.01
    expect curve.arrowhead().starts_with("{curve.end.text()} ")
    for step in 1..30 {
      point = point_along(curve, F64(step) / 30.0)
      expect Reason.all.all(it => clearance(point, it) > 0.0)
    }
  }
}

test "no two arrows that she could see together come to a card at the same point" {
  for one in objections {
    for other in objections.filter(it => it.to == one.to and beside(one.from).has(it.from)) {
      expect (thread(one.from, one.to).end.x - thread(other.from, other.to).end.x).abs() > 10.0
    }
  }
}
