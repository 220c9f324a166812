// Each pair is an objection, from and to.
fn objections_of(pairs: [(Int, Int)]) -> List<Objection<Int>> {
  pairs.map(((from, to)) => Objection { from, to })
}

// Judges a web in which the reasons from 0 up to `size` are held.
fn judge_all(size: Size, pairs: [(Int, Int)]) -> List<Status> {
  judge(List.filled_by(size, i => Int(i)), objections_of(pairs)).values()
}

expect judge_all(0, []).is_empty()

test "each new link in a chain turns over all those before it" {
  expect judge_all(1, []) == [:standing]
  expect judge_all(2, [(1, 0)]) == [:defeated, :standing]
  expect judge_all(3, [(1, 0), (2, 1)]) == [:standing, :defeated, :standing]
}

test "answering one of two objections isn't enough" {
  expect judge_all(4, [(1, 0), (2, 0), (3, 1)]) == [:defeated, :defeated, :standing, :standing]
}

test "an objection that she hasn't heard counts for nothing" {
  expect judge_all(1, [(1, 0)]) == [:standing]
}

test "a circle of any length stays in doubt, and so does what it objects to" {
  size = each(1..=5)
  circle = List.filled_by(size, i => (Int(i), (i + 1) % size))
  expect judge_all(size + 1, circle + [(0, size)]) == List.filled(size + 1, Status.in_doubt)
}

test "a reason from outside breaks a circle" {
  expect judge_all(3, [(0, 1), (1, 0), (2, 1)]) == [:standing, :defeated, :standing]
}

// The textbook's way: begin with nothing, and keep taking all that the last round defends.
fn textbook(held: [Int], objections: [Objection<Int>]) -> Map<Int, Status> {
  attacks = objections.filter(it => held.has(it.from))
  var accepted = List<Int>(), beaten = List<Int>()
  for _ in 0..=held.size {
    accepted = held.filter(i => attacks.all(it => it.to != i or beaten.has(it.from)))
    beaten = held.filter(i => attacks.any(it => it.to == i and accepted.has(it.from)))
  }

  var verdict = Map.of(held, i => (i, Status.in_doubt))
  for i in accepted { verdict[i] = :standing }
  for i in beaten { verdict[i] = :defeated }
  verdict
}

type Small = Int where 0 <= it < 7
type FewPairs = List<(Small, Small)> where it.size <= 12

test "any web is judged as the textbook has it" (unheard: Small?, pairs: FewPairs) {
  held = [0, 1, 2, 3, 4, 5, 6].filter(i => unheard != i)
  objections = pairs.map(((from, to)) => Objection { from: Int(from), to: Int(to) })
  expect judge(held, objections) == textbook(held, objections)
}
