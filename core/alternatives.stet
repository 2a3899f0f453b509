// Lists the minimal sets that block every back door, one at a time.
//
// The sets that haven't been listed are divided into branches. Each other set in a branch lacks
// some member of the one that was listed for it, so they're divided again, by the first member that
// they lack. That fixes the members before it, and it's hard in general to say whether a minimal
// set can have some given members. But these all border on the effect's region, and then it's
// enough to look at the set that's nearest the effect. See Takata, "Space-optimal, backtracking
// algorithms to list the minimal vertex separators of a graph".

import ./cuts { Scope }
import ./dag { Dag }
import ./rule { is_subset }

// The minimal sets that have all of `chosen` and only nodes that are `allowed`, apart from
// `nearest`, which is the one of them that's nearest the effect.
type Branch { chosen: List<Bool>, allowed: List<Bool>, nearest: List<Bool> }

// Returns none if there's no such minimal set.
fn Branch.of(dag: Dag, scope: Scope, chosen: [Bool], allowed: [Bool]) -> Branch? {
  if not cuts.blocks(dag, scope, allowed) { return none }
  nearest = cuts.shrink(dag, scope, allowed)
  for node, is_chosen in chosen {
    if is_chosen and not nearest[node] { return none }
  }

  Branch { chosen, allowed, nearest }
}

// Moves some of this branch's sets to a new one. Returns none if it has none left.
fn Branch.split(edit self, dag: Dag, scope: Scope, order: [Size]) -> Branch? {
  for node in order {
    if @nearest[node] and not @chosen[node] {
      var allowed = copy @allowed
      allowed[node] = false
      without = Branch.of(dag, scope, @chosen, allowed)
      @chosen[node] = true
      if without is not none { return without }
    }
  }

  none
}

pub type Alternatives {
  dag: read Dag,
  scope: Scope,
  // Every node. The order of the sets depends on this, and not on the nodes' numbers.
  order: List<Size>,
  // The branch of all the sets, until the first has been listed.
  whole: Branch?,
  // The branches whose nearest sets have been listed.
  stack: List<Branch> = [],
}

pub fn Alternatives.new(
  dag: Dag,
  take scope: Scope,
  allowed: [Bool],
  order: [Size],
) -> Alternatives {
  whole = Branch.of(dag, scope, scope.is_required, allowed)
  Alternatives { dag, scope, order, whole }
}

// This costs up to a few searches for each member of the sets whose branches it goes back to.
pub fn Alternatives.next(edit self) -> List<Bool>? {
  branch = try (@whole.take() else @split_off())
  set = copy branch.nearest
  @stack.push(branch)
  set
}

fn Alternatives.split_off(edit self) -> Branch? {
  while not @stack.is_empty() {
    if @stack[@stack.size - 1].split(@dag, @scope, @order) is some(branch) { return branch }
    _ = @stack.pop()
  }

  none
}
