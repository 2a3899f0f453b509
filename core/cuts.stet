// Shrinks a set that blocks every back door to a minimal one, in linear time.
//
// Only the arrows that lead on to the cause or the effect matter, and not those that start at the
// cause. A set of those arrows' nodes blocks every back door exactly when cutting the arrows that
// start at its members leaves the cause and the effect in separate regions, whichever way the
// remaining arrows point. See Darwiche, "Modeling and Reasoning with Bayesian Networks", section
// 4.5.

import ./dag { Dag }

pub data Scope {
  cause: Size,
  effect: Size,
  // The cause, the effect and their ancestors.
  is_relevant: List<Bool>,
}

pub fn Scope.new(dag: Dag, cause: Size, effect: Size) -> Scope {
  ends = List.filled_by(dag.size(), node => node == cause or node == effect)
  Scope { cause, effect, is_relevant: dag.ancestors(ends) }
}

fn Scope.keeps(self, parent: Size, child: Size) -> Bool { parent != @cause and @is_relevant[child] }

// Keeps the members that border on the effect's region, and then those of them that border on the
// cause's. Each that's left touches both, so it can't be dropped. In this order, a member that's
// nearer the effect is preferred, which tends to give a more precise estimate.
pub fn shrink(dag: Dag, scope: Scope, cut: [Bool]) -> List<Bool> {
  near_effect = border(dag, scope, region(dag, scope, cut, scope.effect))
  border(dag, scope, region(dag, scope, near_effect, scope.cause))
}

// Returns the nodes that are still joined to `start` once the arrows out of `cut` are gone.
fn region(dag: Dag, scope: Scope, cut: [Bool], start: Size) -> List<Bool> {
  var is_inside = dag.only(start), waiting: List<Size> = [start]
  while waiting.pop() is some(node) {
    for other in dag.neighbors(node) {
      parent = min(node, other)
      if not is_inside[other] and not cut[parent] and scope.keeps(parent, max(node, other)) {
        is_inside[other] = true
        waiting.push(other)
      }
    }
  }

  is_inside
}

// Returns the nodes where an arrow starts that crosses the edge of a region.
fn border(dag: Dag, scope: Scope, is_inside: [Bool]) -> List<Bool> {
  List.filled_by(dag.size(), node => {
    dag.neighbors(node).any(other => {
      other > node and scope.keeps(node, other) and is_inside[node] != is_inside[other]
    })
  })
}
