part of alternatives

pub spec fn has_every_node(dag: Dag, order: [Size]) -> Bool {
  (every node in order { node < dag.size() }) and every node in 0..dag.size() { order.has(node) }
}

pub spec fn Alternatives.size(self) -> Int { @dag.size() }

pub spec fn Alternatives.will_list(self, set: [Bool]) -> Bool {
  @scope.is_minimal(@dag, set)
    and ((@whole is some(branch) and branch.covers(set)) or times_stacked(@stack, set) > 0)
}

spec fn times_stacked(stack: [Branch], set: [Bool]) -> Int {
  stack.count(branch => branch.has(set))
}

spec fn is_between(chosen: [Bool], set: [Bool], allowed: [Bool]) -> Bool {
  is_subset(chosen, set) and is_subset(set, allowed)
}

// Whether a minimal set is the nearest one, or one of the others.
spec fn Branch.covers(self, set: [Bool]) -> Bool { is_between(@chosen, set, @allowed) }

spec fn Branch.has(self, set: [Bool]) -> Bool { @covers(set) and set != @nearest }

spec fn Branch.is_sound(self, dag: Dag, scope: Scope) -> Bool {
  scope.has_within(@allowed)
    and is_subset(scope.is_required, @chosen)
    and @covers(@nearest)
    and scope.is_minimal(dag, @nearest)
    and scope.are_near(dag, @allowed, @nearest)
}

proof fn none_is_allowed(dag: Dag, scope: Scope, allowed: [Bool]) {
  require scope.is_for(dag), scope.has_within(allowed)
  require not blocks_back_doors(dag, scope.cause, scope.effect, allowed)
  claim every set: List<Bool> { not (scope.is_minimal(dag, set) and is_subset(set, allowed)) } by {
    if scope.is_minimal(dag, set) and is_subset(set, allowed) {
      wider_blocks(dag, scope, set, allowed)
    }
  }
}

// No other minimal set has all the members of the nearest one.
proof fn is_used_up(dag: Dag, scope: Scope, branch: Branch) {
  require branch.is_sound(dag, scope), is_subset(branch.nearest, branch.chosen)
  claim every set: List<Bool> { not (scope.is_minimal(dag, set) and branch.has(set)) }
}
