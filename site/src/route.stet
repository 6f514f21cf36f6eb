// Finds the best way to divide a run of *pieces*, which are stretches of Thai too small to break.
//
// A *route* goes from the run's start to its end in steps. Each step is a known word, or else one
// unknown piece. The best has the fewest unknown pieces, and after that the fewest steps. Positions
// in this file count pieces, and not letters.

// For each piece, where the known words that start at it end.
pub type Run { word_ends: List<List<Int>> }
  claim every from, ends in @word_ends {
    every to in ends { from < to <= @word_ends.size }
  }

pub fn Run.new(take word_ends: List<List<Int>>) -> Run {
  require every from, ends in word_ends {
    every to in ends { from < to <= word_ends.size }
  }

  claim result.size() == word_ends.size
  claim every from, ends in word_ends {
    every to: Int { result.is_word(from, to) == ends.has(to) }
  }

  Run { word_ends }
}

pub fn Run.size(self) -> Size { @word_ends.size }

pub fn Run.is_word(self, from: Int, to: Int) -> Bool {
  0 <= from < @size() and @word_ends[from].has(to)
}

// Where each step of the best route ends.
pub fn Run.best_route(self) -> List<Int> {
  claim @is_route(0, result)
  claim every other: List<Int> {
    if @is_route(0, other) { @route_cost(0, result) <= @route_cost(0, other) }
  }

  best = @best_onward()
  prove every other: List<Int> {
    if @is_route(0, other) { best[0].cost <= @route_cost(0, other) }
  } by {
    @cannot_be_beaten(best, 0, other)
  }

  var route = List<Int>(), at = 0
  while at < @size() {
    invariant 0 <= at <= @size() and route + @follow(best, at) == @follow(best, 0)

    at = best[at].to
    route.push(at)
  }

  proof @following_costs_as_said(best, 0)
  route
}

// The positions at which one best route breaks and another doesn't.
pub fn Run.disputed(self) -> Set<Int> {
  best = @best_onward()
  var reached = Set.of([0]), crossed = Set<Int>()
  for from in 0..@size() {
    if not reached.has(from) { continue }
    for to in @word_ends[from] + [from + 1] {
      if @cost_via(from, to, best[to].cost) != best[from].cost { continue }
      reached.add(to)
      for inside in from + 1..to { crossed.add(inside) }
    }
  }

  reached.retain(at => crossed.has(at))
  reached
}

// Unknown pieces and then steps, which is the order in which they're compared.
type Cost = (Int, Int)

// The first step of a best route from some piece onward, and the cost of all of that route.
data Onward { to: Int, cost: Cost }

// The cost of one step and then the `rest`.
fn Run.cost_via(self, from: Int, to: Int, rest: Cost) -> Cost {
  (rest.0 + (if @is_word(from, to) { 0 } else { 1 }), rest.1 + 1)
}

fn Run.best_onward(self) -> List<Onward> {
  claim @is_solved(result, 0)

  var best = List.filled(@size() + 1, Onward { to: @size(), cost: (0, 0) })
  for from in reverse 0..@size() {
    // Every piece after this one already has its best step, so each way onward has a known cost.
    invariant @is_solved(best, from)

    best[from] = @best_step(from, best)
  }

  best
}

// Of two words that tie, this takes the one that's listed later.
fn Run.best_step(self, from: Int, best: [Onward]) -> Onward {
  require 0 <= from < @size(), best.size == @size() + 1
  claim @is_best_step(from, result, best)

  var choice = Onward { to: from + 1, cost: @cost_via(from, from + 1, best[from + 1].cost) }
  for to in @word_ends[from] {
    cost = @cost_via(from, to, best[to].cost)
    if cost <= choice.cost { choice = Onward { to, cost } }
  }

  choice
}

// What the claims mean.

spec fn Run.is_step(self, from: Int, to: Int) -> Bool {
  0 <= from < to <= @size() and (to == from + 1 or @word_ends[from].has(to))
}

pub spec fn Run.is_route(self, from: Int, stops: [Int]) -> Bool {
  decreases stops.size

  to = stops.first() else return from == @size()
  @is_step(from, to) and @is_route(to, stops[1..])
}

spec fn Run.unknown_count(self, from: Int, stops: [Int]) -> Int {
  decreases stops.size

  to = stops.first() else return 0
  (if @is_word(from, to) { 0 } else { 1 }) + @unknown_count(to, stops[1..])
}

pub spec fn Run.route_cost(self, from: Int, stops: [Int]) -> (Int, Int) {
  (@unknown_count(from, stops), stops.size)
}

// The proof.

spec fn Run.step_cost(self, from: Int, to: Int, best: [Onward]) -> (Int, Int) {
  (best[to].cost.0 + (if @is_word(from, to) { 0 } else { 1 }), best[to].cost.1 + 1)
}

spec fn Run.is_best_step(self, from: Int, step: Onward, best: [Onward]) -> Bool {
  @is_step(from, step.to)
    and step.cost == @step_cost(from, step.to, best)
    and every to in from + 1..best.size {
      if @is_step(from, to) { step.cost <= @step_cost(from, to, best) }
    }
}

spec fn Run.is_solved(self, best: [Onward], start: Int) -> Bool {
  best.size == @size() + 1
    and best[@size()].cost == (0, 0)
    and every from in start..@size() { @is_best_step(from, best[from], best) }
}

spec fn Run.follow(self, best: [Onward], from: Int) -> [Int] {
  decreases best.size - from

  if not (0 <= from < @size() and from < best.size and from < best[from].to < best.size) {
    return []
  }

  [best[from].to] + @follow(best, best[from].to)
}

proof fn Run.following_costs_as_said(self, best: [Onward], from: Int) {
  require @is_solved(best, 0), 0 <= from <= @size()
  decreases @size() - from
  claim @is_route(from, @follow(best, from))
  claim @route_cost(from, @follow(best, from)) == best[from].cost

  if from < @size() { @following_costs_as_said(best, best[from].to) }
}

proof fn Run.cannot_be_beaten(self, best: [Onward], from: Int, stops: [Int]) {
  require @is_solved(best, 0), @is_route(from, stops)
  decreases stops.size
  claim best[from].cost <= @route_cost(from, stops)

  if stops.size > 0 { @cannot_be_beaten(best, stops[0], stops[1..]) }
}
