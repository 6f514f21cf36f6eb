// Each word is given as where it starts and where it ends.
fn run_of(size: Int, words: [(Int, Int)]) -> Run {
  Run(List.filled_by(size, from => words.filter(it => it.0 == from).map(it => it.1)))
}

test "a short word is taken if the longest would leave a piece unknown" {
  expect run_of(4, [(0, 2), (0, 3), (2, 4)]).best_route() == [2, 4]
}

test "three known words beat one word and an unknown piece" {
  expect run_of(4, [(0, 1), (0, 3), (1, 2), (2, 4)]).best_route() == [1, 2, 4]
}

test "a compound beats its parts, and isn't disputed" {
  run = run_of(2, [(0, 1), (0, 2), (1, 2)])
  expect run.best_route() == [2] and run.disputed().size == 0
}

test "a tie goes to the longer first word, and both breaks are disputed" {
  run = run_of(4, [(0, 1), (0, 2), (1, 3), (2, 3), (3, 4)])
  expect run.best_route() == [2, 3, 4]
  expect run.disputed() == Set.of([1, 2])
}

test "with no words, every piece is a step" {
  expect run_of(3, []).best_route() == [1, 2, 3]
  expect run_of(0, []).best_route() == []
}

// Every route from `from`, with its number of unknown pieces.
fn all_routes(words: [(Int, Int)], from: Int, size: Int) -> List<(Int, List<Int>)> {
  if from == size { return [(0, [])] }
  var routes = List<(Int, List<Int>)>()
  for to in from + 1..=size {
    is_word = words.has((from, to))
    if not is_word and to > from + 1 { continue }
    for (unknown, stops) in all_routes(words, to, size) {
      routes.push((if is_word { unknown } else { unknown + 1 }, [to] + stops))
    }
  }

  routes
}

type Position = Int where 0 <= it <= 6

test "the disputed breaks are those that trying every route finds" (
  pairs: List<(Position, Position)>,
) {
  words = pairs.map(((a, b)) => (Int(min(a, b)), Int(max(a, b)))).filter(((a, b)) => a < b)
  routes = all_routes(words, 0, 6)
  least = routes.map(((unknown, stops)) => (unknown, stops.size)).min()
  best = routes.filter(((unknown, stops)) => least == (unknown, stops.size))
  disputed = run_of(6, words).disputed()
  for at in 0..=6 {
    expect disputed.has(at) == (0 < best.count(((_, stops)) => stops.has(at)) < best.size)
  }
}
