import random

fn pipe(from: Size, to: Size, capacity: Amount) -> Pipe { Pipe { from, to, capacity } }

test "of equally narrow places, the one nearest the sink is chosen" {
  pipes = [pipe(0, 1, 2), pipe(1, 2, 2), pipe(2, 3, 3)]
  expect narrowest_side(4, pipes, 0, 3) == [false, false, true, true]
}

test "what was sent by the shortest way is taken back, if that lets more through" {
  short = [pipe(0, 1, 1), pipe(1, 2, 1), pipe(2, 7, 1)]
  long = [pipe(0, 3, 9), pipe(3, 4, 9), pipe(4, 2, 9), pipe(1, 5, 9), pipe(5, 6, 9), pipe(6, 7, 1)]
  expect narrowest_side(8, short[..] + long, 0, 7) == List.filled_by(8, node => node == 7)
}

test "large capacities don't take more rounds" {
  wide = 1_000_000_000_000
  pipes = [pipe(0, 1, wide), pipe(0, 2, wide), pipe(1, 2, 1), pipe(1, 3, wide), pipe(2, 3, wide)]
  expect narrowest_side(4, pipes, 0, 3) == [false, false, false, true]
}

fn width(pipes: [Pipe], side: [Bool]) -> Int {
  pipes.filter(each => side[each.to] and not side[each.from]).sum(each => each.capacity)
}

test "the side is narrowest, and is inside every other that's as narrow" (seed: u32) {
  var rng = random.new(seed)
  size = 2 + rng.below(7)
  largest = [2, 10, 1_000_000_000_000][rng.below(3)]
  var pipes = List<Pipe>()
  for _ in 0..rng.below(30) {
    pipes.push(pipe(rng.below(size), rng.below(size), rng.below(largest + 1)))
  }

  found = narrowest_side(size, pipes, 0, 1)
  expect found[1] and not found[0]
  for bits in 2..1 << size by 4 {
    side = List.filled_by(size, node => ((bits >> node) & 1) == 1)
    expect width(pipes, found) <= width(pipes, side)
    if width(pipes, found) == width(pipes, side) {
      for node in 0..size { expect side[node] or not found[node] }
    }
  }
}
