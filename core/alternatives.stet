// Lists the minimal sets that block every back door, one at a time.
//
// The sets that haven't been listed are divided into branches. Each other set in a branch lacks
// some member of the one that was listed for it, so they're divided again, by the first member that
// they lack. That fixes the members before it, and it's hard in general to say whether a minimal
// set can have some given members. But these all border on the effect's region, and then it's
// enough to look at the set that's nearest the effect. See Takata, "Space-optimal, backtracking
// algorithms to list the minimal vertex separators of a graph".

part proofs/alternatives

import ./cuts { Scope, nearest_has, stay_near, wider_blocks }
import ./dag { Dag }
import ./rule { blocks_back_doors, is_subset }

// The minimal sets that have all of `chosen` and only nodes that are `allowed`, apart from
// `nearest`, which is the one of them that's nearest the effect.
type Branch { chosen: List<Bool>, allowed: List<Bool>, nearest: List<Bool> }

// Returns none if there's no such minimal set.
fn Branch.of(dag: Dag, scope: Scope, chosen: [Bool], allowed: [Bool]) -> Branch? {
  proved require scope.is_for(dag), scope.has_within(allowed)
  proved require is_subset(scope.is_required, chosen), scope.are_near(dag, allowed, chosen)
  claim if result is some(branch) {
    branch.is_sound(dag, scope) and branch.chosen == chosen and branch.allowed == allowed
  }

  claim if result is none {
    every set: List<Bool> {
      not (scope.is_minimal(dag, set) and is_between(chosen, set, allowed))
    }
  }

  if not cuts.blocks(dag, scope, allowed) {
    proof none_is_allowed(dag, scope, allowed)
    return none
  }

  nearest = cuts.shrink(dag, scope, allowed)
  for node, is_chosen in chosen {
    if is_chosen and not nearest[node] {
      prove every set: List<Bool> {
        if scope.is_minimal(dag, set) and is_between(chosen, set, allowed) { nearest[node] }
      } by {
        nearest_has(dag, scope, allowed, nearest, set, node)
      }

      return none
    }
  }

  Branch { chosen, allowed, nearest }
}

// Moves some of this branch's sets to a new one. Returns none if it has none left.
fn Branch.split(edit self, dag: Dag, scope: Scope, order: [Size]) -> Branch? {
  proved require scope.is_for(dag), has_every_node(dag, order), @is_sound(dag, scope)
  claim @is_sound(dag, scope) and if result is some(branch) { branch.is_sound(dag, scope) }
  claim every set: List<Bool> {
    if scope.is_minimal(dag, set) {
      match result {
        some(branch) => Int((old self).has(set)) == Int(@has(set)) + Int(branch.covers(set))
        none => not (old self).has(set)
      }
    }
  }

  for done, node in order {
    invariant @is_sound(dag, scope) and @nearest == old @nearest
    invariant every each in order[..done] { @chosen[each] or not @nearest[each] }
    invariant every set: List<Bool> {
      if scope.is_minimal(dag, set) { @has(set) == (old self).has(set) }
    }

    if @nearest[node] and not @chosen[node] {
      spec before = self
      var allowed = copy @allowed
      allowed[node] = false
      proof stay_near(dag, scope, @allowed, @nearest, allowed, @chosen)
      without = Branch.of(dag, scope, @chosen, allowed)
      @chosen[node] = true

      // Each of the branch's sets either has this node or lacks it.
      prove every set: List<Bool> {
        Int(before.has(set)) == Int(@has(set)) + Int(is_between(before.chosen, set, allowed))
      }

      if without is not none { return without }
    }
  }

  proof is_used_up(dag, scope, self)
  none
}

pub type Alternatives {
  dag: read Dag,
  scope: Scope,
  // Every node. The order of the sets depends on this, and not on the nodes' numbers.
  order: List<Size>,
  // The branch of all the sets, until the first has been listed.
  whole: Branch?,
  // The branches whose nearest sets have been listed.
  stack: List<Branch> = [],
}
  claim @scope.is_for(@dag) and has_every_node(@dag, @order)
  claim if @whole is some(branch) { branch.is_sound(@dag, @scope) and @stack.is_empty() }
  claim every branch in @stack { branch.is_sound(@dag, @scope) }

  // No set is in two branches.
  claim every set: List<Bool> {
    if @scope.is_minimal(@dag, set) { times_stacked(@stack, set) <= 1 }
  }

pub fn Alternatives.new(dag: Dag, scope: Scope, allowed: [Bool], order: [Size]) -> Alternatives {
  from dag

  proved require scope.is_for(dag), scope.has_within(allowed), has_every_node(dag, order)
  claim result.size() == dag.size()
  claim every set: List<Bool> {
    result.will_list(set) == (scope.is_minimal(dag, set) and is_subset(set, allowed))
  }

  whole = Branch.of(dag, scope, scope.is_required, allowed)
  Alternatives { dag, scope, order, whole }
}

// This costs up to a few searches for each member of the sets whose branches it goes back to.
pub fn Alternatives.next(edit self) -> List<Bool>? {
  claim @size() == (old self).size()
  claim if result is some(set) { set.size == @size() and (old self).will_list(set) }

  // The set that's returned is used up, and no other. There's none only when all are used up.
  claim every other: List<Bool> {
    match result {
      some(set) => @will_list(other) == ((old self).will_list(other) and other != set)
      none => not @will_list(other) and not (old self).will_list(other)
    }
  }

  branch = try (@whole.take() else split_last(@dag, @scope, @order, edit @stack))
  set = copy branch.nearest
  @stack.push(branch)
  set
}

// Splits the last branch that has any sets left, and drops those that come after it.
fn split_last(dag: Dag, scope: Scope, order: [Size], edit stack: List<Branch>) -> Branch? {
  proved require scope.is_for(dag), has_every_node(dag, order)
  proved require every branch in stack { branch.is_sound(dag, scope) }
  claim every branch in stack { branch.is_sound(dag, scope) }
  claim if result is some(branch) { branch.is_sound(dag, scope) } else { stack.is_empty() }
  claim every set: List<Bool> {
    if scope.is_minimal(dag, set) {
      times_stacked(old stack, set)
        == times_stacked(stack, set) + Int(result is some(branch) and branch.covers(set))
    }
  }

  while stack.pop() is some(popped) {
    invariant every branch in stack { branch.is_sound(dag, scope) }
    invariant every set: List<Bool> {
      if scope.is_minimal(dag, set) { times_stacked(stack, set) == times_stacked(old stack, set) }
    }

    var last = popped
    if last.split(dag, scope, order) is some(branch) {
      stack.push(last)
      return branch
    }
  }

  none
}
