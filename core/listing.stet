// Lists open paths one at a time, shortest first, by Lawler's method.
//
// The paths that haven't been listed are divided into branches. When a branch's shortest path has
// been listed, its other paths are divided again, by where they first leave that one. So each path
// costs about a search for each of its nodes, however many paths or dead ends there are.

import ./dag { Dag }
import ./gates { Gates, Tip }
import ./search

// The open paths that begin with `trunk[..fork]`, and go on to one of `tips`.
type Branch { trunk: Frozen<List<Size>>, fork: Size, tips: List<Tip> }

type Queued { branch: Branch, shortest_size: Size }

pub type Listing {
  dag: read Dag,
  gates: Gates,
  goal: List<Bool>,
  queue: Heap<Queued> = Heap(),
  // The last path and its branch, which isn't divided until another path is asked for.
  latest: (List<Size>, Branch)? = none,
}
  claim @gates.suits(@dag)

pub fn Listing.new(dag: Dag, take gates: Gates, start: Size, end: Size) -> Listing {
  proved require gates.suits(dag)

  var listing = Listing { dag, gates, goal: dag.only(end) }
  listing.enqueue(Branch { trunk: Frozen.of(List<Size>()), fork: 0, tips: [Tip { node: start }] })
  listing
}

pub fn Listing.next(edit self) -> List<Size>? {
  if @latest.take() is some((path, branch)) { @divide(branch, Frozen.of(path)) }
  branch = (try @queue.pop(is_shorter)).branch
  path = @shortest(branch) else panic("only a branch that has a path is queued")
  @latest = (path, branch)
  path
}

fn Listing.divide(edit self, branch: Branch, listed: Frozen<List<Size>>) {
  var gates = copy @gates, tip = Tip { node: listed[0] }
  for fork in 1..listed.size {
    gates.is_barred[tip.node] = true
    if fork >= branch.fork {
      var tips = if fork == branch.fork {
        copy branch.tips
      } else {
        @dag.neighbors(tip.node).filter_map(neighbor => gates.step(tip, neighbor))
      }

      tips.retain(other => other.node != listed[fork])
      if not tips.is_empty() { @enqueue(Branch { trunk: listed, fork, tips }) }
    }

    tip = gates.step(tip, listed[fork]) else panic("a listed path is open")
  }
}

// The path is found again when its turn comes. To keep one for each branch would take memory that's
// quadratic in a path's length.
fn Listing.enqueue(edit self, take branch: Branch) {
  path = @shortest(branch) else return
  @queue.push(Queued { branch, shortest_size: path.size }, is_shorter)
}

fn Listing.shortest(self, branch: Branch) -> List<Size>? {
  require branch.tips.all(tip => @gates.admits(tip))

  prefix = branch.trunk[..branch.fork]
  var gates = copy @gates
  for node in prefix { gates.is_barred[node] = true }
  rest = try search.shortest_path(@dag, gates, branch.tips, @goal)
  prefix + rest
}

fn is_shorter(a: Queued, b: Queued) -> Bool { a.shortest_size < b.shortest_size }
