// Turns routes through pieces into splits of letters, and back, to show that the best route is the
// best split.
part of guess

spec fn are_edges(edges: [Int], given: [Given]) -> Bool {
  edges.size >= 2
    and edges[0] == 0
    and edges[edges.size - 1] == given.size
    and (every later in 0..edges.size {
      every earlier in 0..later { edges[earlier] < edges[later] }
    })
    and (every edge in edges { 0 <= edge <= given.size and is_edge(given, edge) })
    and every gap in 0..=given.size {
      if is_edge(given, gap) { edges.has(gap) }
    }
}

spec fn has_words(
  run: Run,
  letters: [Char],
  given: [Given],
  dictionary: Dictionary,
  edges: [Int],
) -> Bool {
  given.size == letters.size
    and are_edges(edges, given)
    and run.size() == edges.size - 1
    and every from in 0..edges.size {
      every to in from + 1..edges.size {
        run.is_word(from, to) == is_known(letters, given, dictionary, edges[from], edges[to])
      }
    }
}

spec fn are_steps_of(steps: [Step], run: Run, edges: [Int], first: Int, route: [Int]) -> Bool {
  steps.size == route.size and every index, to in route {
    from = if index == 0 { first } else { route[index - 1] }
    edges.get(from) == steps[index].start
      and edges.get(to) == steps[index].end
      and steps[index].is_unknown != run.is_word(from, to)
  }
}

// Only proofs call this. As a spec function, its list wouldn't be known to fit a Run's.
fn route_of(steps: [Step], edges: [Int]) -> List<Int> {
  steps.map(step => edges.find(step.end) else 0)
}

proof fn route_is_split(
  letters: [Char],
  given: [Given],
  dictionary: Dictionary,
  edges: [Int],
  run: Run,
  from: Int,
  route: [Int],
  steps: [Step],
) {
  require has_words(run, letters, given, dictionary, edges), 0 <= from < edges.size
  require run.is_route(from, route), are_steps_of(steps, run, edges, from, route)
  decreases route.size
  claim is_split(letters, given, dictionary, edges[from], steps)
  claim cost(steps) == run.route_cost(from, route)

  if route.size > 0 {
    route_is_split(letters, given, dictionary, edges, run, route[0], route[1..], steps[1..])
  }
}

proof fn split_is_route(
  letters: [Char],
  given: [Given],
  dictionary: Dictionary,
  edges: [Int],
  run: Run,
  from: Int,
  steps: [Step],
) {
  require has_words(run, letters, given, dictionary, edges), 0 <= from < edges.size
  require is_split(letters, given, dictionary, edges[from], steps)
  decreases steps.size
  claim run.is_route(from, route_of(steps, edges))
  claim cost(steps) == run.route_cost(from, route_of(steps, edges))

  if steps.size > 0 {
    to = edges.find(steps[0].end) else 0
    prove from < to < edges.size and edges[to] == steps[0].end
    prove route_of(steps, edges) == [to] + route_of(steps[1..], edges)
    split_is_route(letters, given, dictionary, edges, run, to, steps[1..])
  }
}

proof fn best_steps_are_best(
  letters: [Char],
  given: [Given],
  dictionary: Dictionary,
  edges: [Int],
  run: Run,
  route: [Int],
  steps: [Step],
) {
  require has_words(run, letters, given, dictionary, edges),
    are_steps_of(steps, run, edges, 0, route)
  require run.is_route(0, route)
  require every other: List<Int> {
    if run.is_route(0, other) { run.route_cost(0, route) <= run.route_cost(0, other) }
  }

  claim is_best(letters, given, dictionary, steps)

  route_is_split(letters, given, dictionary, edges, run, 0, route, steps)
  prove every other: List<Step> {
    if is_split(letters, given, dictionary, 0, other) { cost(steps) <= cost(other) }
  } by {
    split_is_route(letters, given, dictionary, edges, run, 0, other)
  }
}
