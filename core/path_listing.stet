// Lists open paths one at a time, shortest first, by Lawler's method.
//
// The paths that haven't been listed are divided into branches. When a branch's shortest path has
// been listed, its other paths are divided again, by where they first leave that one. So each path
// costs about a search for each of its nodes, however many paths or dead ends there are.

part proofs/path_listing

import ./dag { Dag }
import ./gates { Gates, Tip }
import ./rule { is_path }
import ./search

// The open paths that begin with `trunk[..fork]`, and go on to one of `tips`.
type Branch { trunk: Frozen<List<Size>>, fork: Size, tips: List<Tip> }

type Queued { branch: Branch, shortest_size: Size }

pub type PathListing {
  dag: read Dag,
  gates: Gates,
  start: Size,
  end: Size,
  queue: Heap<Queued> = Heap(),
  // The last path and its branch, which isn't divided until another path is asked for.
  latest: (List<Size>, Branch)? = none,
}
  claim @gates.suits(@dag) and @end < @dag.size()
  claim every queued in @queue.items() { queued.branch.is_allowed(@dag, @gates, @start) }
  claim every queued in @queue.items() { queued.branch.has_any(@dag, @gates, @start, @end) }
  claim if @latest is some((path, branch)) {
    branch.is_allowed(@dag, @gates, @start)
      and is_wanted(@dag, @gates, @start, @end, path)
      and branch.has(path)
  }

pub fn PathListing.new(dag: Dag, take gates: Gates, start: Size, end: Size) -> PathListing {
  require start < dag.size(), end < dag.size()
  proved require gates.suits(dag)
  claim result.has_terms(dag, old gates, start, end)
  claim every path: List<Size> {
    if is_wanted(dag, old gates, start, end, path) { result.times_to_come(path) == 1 }
  }

  var listing = PathListing { dag, gates, start, end }
  listing.enqueue(Branch { trunk: Frozen.of(List<Size>()), fork: 0, tips: [Tip { node: start }] })
  listing
}

pub fn PathListing.next(edit self) -> List<Size>? {
  claim @has_terms(old @dag, old @gates, old @start, old @end)
  claim if result is some(path) { is_wanted(@dag, @gates, @start, @end, path) }

  // The path that's returned is used up, and no other. There's none only when all are used up.
  claim every path: List<Size> {
    if is_wanted(@dag, @gates, @start, @end, path) {
      @times_to_come(path) == (old self).times_to_come(path) - Int(result == some(path))
        and if result is none { @times_to_come(path) == 0 }
    }
  }

  if @latest.take() is some((path, branch)) { @divide(branch, Frozen.of(path)) }
  branch = (try @queue.pop(is_shorter)).branch
  path = @shortest(branch) else never  // Only a branch that has a path is queued.
  @latest = (path, branch)
  path
}

fn PathListing.divide(edit self, branch: Branch, listed: Frozen<List<Size>>) {
  proved require branch.is_allowed(@dag, @gates, @start), branch.has(listed)
  proved require is_wanted(@dag, @gates, @start, @end, listed)
  claim @has_terms(old @dag, old @gates, old @start, old @end) and @latest == old @latest
  claim every path: List<Size> {
    if is_wanted(@dag, @gates, @start, @end, path) {
      @times_queued(path)
        == (old self).times_queued(path) + Int(branch.has(path) and path != listed)
    }
  }

  var is_behind = List.filled(@dag.size(), false), tip = Tip { node: listed[0] }
  for fork in 1..listed.size {
    invariant tip == @gates.tip_at(listed, fork - 1)
    invariant every node in 0..@dag.size() { is_behind[node] == listed[..fork - 1].has(node) }
    invariant every path: List<Size> {
      if is_wanted(@dag, @gates, @start, @end, path) {
        @times_queued(path)
          == (old self).times_queued(path)
            + Int(branch.has(path) and not begin_alike(path, listed, fork))
      }
    }

    is_behind[tip.node] = true
    if fork >= branch.fork {
      steps = if fork == branch.fork { copy branch.tips } else { @gates.steps(@dag, tip) }
      tips = steps.filter(step => not is_behind[step.node] and step.node != listed[fork])
      prove every step in tips { can_follow(@dag, @gates, @start, listed[..fork], step) }
      smaller = Branch { trunk: listed, fork, tips }
      prove every path: List<Size> {
        if is_wanted(@dag, @gates, @start, @end, path) {
          smaller.has(path) == (branch.has(path) and leaves_at(path, listed, fork))
        }
      } by {
        leaves_by_a_tip(@dag, @gates, @start, @end, branch, steps, smaller, path)
      }

      if not smaller.tips.is_empty() { @enqueue(smaller) }
    }

    tip = @gates.step(tip, listed[fork]) else never  // A listed path is open.
  }
}

// The path is found again when its turn comes. To keep one for each branch would take memory that's
// quadratic in a path's length.
fn PathListing.enqueue(edit self, take branch: Branch) {
  proved require branch.is_allowed(@dag, @gates, @start)
  claim @has_terms(old @dag, old @gates, old @start, old @end) and @latest == old @latest
  claim every path: List<Size> {
    if is_wanted(@dag, @gates, @start, @end, path) {
      @times_queued(path) == (old self).times_queued(path) + Int(branch.has(path))
    }
  }

  path = @shortest(branch) else return
  @queue.push(Queued { branch, shortest_size: path.size }, is_shorter)
}

fn PathListing.shortest(self, branch: Branch) -> List<Size>? {
  proved require branch.is_allowed(@dag, @gates, @start)
  claim if result is some(path) {
    is_wanted(@dag, @gates, @start, @end, path) and branch.has(path)
  }

  claim if result is none {
    every path: List<Size> {
      not (is_wanted(@dag, @gates, @start, @end, path) and branch.has(path))
    }
  }

  prefix = branch.trunk[..branch.fork]
  var is_barred = copy @gates.is_barred
  for done, node in prefix {
    invariant is_barred.size == @dag.size()
    invariant every other in 0..@dag.size() {
      is_barred[other] == (@gates.is_barred[other] or prefix[..done].has(other))
    }

    is_barred[node] = true
  }

  gates = Gates { ..@gates, is_barred }
  prove every path: List<Size> {
    if is_wanted(@dag, @gates, @start, @end, path) and branch.has(path) {
      any tip in branch.tips { is_way_on(@dag, gates, tip, @end, path[branch.fork..]) }
    }
  }

  rest = try search.shortest_path(@dag, gates, branch.tips, @dag.only(@end))
  prove every tip in branch.tips {
    if tip.can_begin(rest) { is_allowed_from(@dag, @gates, @start, prefix + rest) }
  }

  prefix + rest
}

fn is_shorter(a: Queued, b: Queued) -> Bool { a.shortest_size < b.shortest_size }
