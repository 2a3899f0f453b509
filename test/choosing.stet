// With 1,000 variables and 3,000 arrows, the cheapest set and the first ten alternatives each have
// to take under two seconds, whatever the costs.
import causal { Diagram }
import random
import ./support/checks { Wrong, confirm }

const variable_count = 1000
const arrow_count = 3000
const time_allowed = 2s

// Arrows only go from lower numbers to higher ones. The cause and the effect come last.
type Arrows = Set<(Int, Int)>

const cause = variable_count - 2
const effect = variable_count - 1

// Two arms of layers lead from the first layer, one to the cause and the other to the effect.
fn layers(width: Int, edit rng: random.Rng) -> Arrows {
  var arrows = Arrows()
  last = cause / width - 1
  for node in last * width..cause { arrows.add((node, cause)) }
  for node in (last - 1) * width..last * width { arrows.add((node, effect)) }
  while arrows.size < arrow_count {
    child = width + rng.below(cause - width)
    arrows.add((max(child / width - 2, 0) * width + rng.below(width), child))
  }

  arrows
}

// Two long chains lead to the cause and to the effect. Each of the first 300 variables is a rung
// between them, so there are back doors of many lengths.
fn ladder(edit rng: random.Rng) -> Arrows {
  var arrows = Arrows()
  for node in 300..cause { arrows.add((node, node + 2)) }
  for rung in 0..300 {
    arrows.extend([(rung, 300 + 2 * rung), (rung, 301 + 2 * rung)])
  }

  while arrows.size < arrow_count {
    parent = 300 + rng.below(cause - 320)
    arrows.add((parent, parent + 2 + 2 * rng.below(4)))
  }

  arrows
}

// Most variables are in every set, so a search for another set mostly meets dead ends.
fn common_causes(edit rng: random.Rng) -> Arrows {
  var arrows = Arrows()
  for node in 0..8 by 2 {
    arrows.extend([(node, node + 1), (node, cause), (node + 1, effect)])
  }

  for node in 8..cause { arrows.extend([(node, cause), (node, effect)]) }
  while arrows.size < arrow_count {
    parent = 8 + rng.below(cause - 9)
    arrows.add((parent, parent + 1 + rng.below(cause - parent - 1)))
  }

  arrows
}

fn name_of(node: Int) -> Text { "v{node.zero_pad(3)}" }

fn price_lists(edit rng: random.Rng) -> List<List<Int>> {
  [
    List.filled(variable_count, 1),
    List.filled_by(variable_count, _ => 1 + rng.below(1_000_000_000)),
    List.filled_by(variable_count, _ => 1 << rng.below(30)),
    List.filled_by(variable_count, node => if node % 2 == 0 { 1_000_000_000 } else { 1 + node }),
    List.filled_by(variable_count, node => if node < 300 {
      1 + rng.below(1000)
    } else {
      1_000_000_000
    }),
    List.filled(variable_count, 0),
    List.filled_by(variable_count, _ => rng.below(2)),
    List.filled_by(variable_count, _ => if rng.below(10) == 0 { 0 } else { 1 << rng.below(30) }),
    List.filled_by(variable_count, node => if node < 300 { rng.below(3) } else { 1_000_000_000 }),
  ]
}

fn has_spare_member(diagram: Diagram, members: [Text]) -> Bool {
  members.any(dropped => {
    kept = members.filter(name => name != dropped)
    diagram.check_adjustment(name_of(cause), name_of(effect), kept) is :valid
  })
}

fn try_shape(shape: Str, arrows: Arrows, edit rng: random.Rng) {
  named = arrows.map(((parent, child)) => (name_of(parent), name_of(child)))
  names = List.filled_by(variable_count, node => name_of(node))
  diagram = Diagram.new(named, variables: names)
  (x, y) = (name_of(cause), name_of(effect))

  var start = Clock.monotonic()
  sets = diagram.minimal_adjustments(x, y).first_items(10)
  confirm("{shape}: alternatives in time", Clock.monotonic() - start < time_allowed)
  confirm("{shape}: ten alternatives", Set.of(sets).size == 10)
  confirm("{shape}: valid ones", sets.all(set => diagram.check_adjustment(x, y, set) is :valid))

  for prices in price_lists(edit rng) {
    costs = List.filled_by(variable_count, node => (name_of(node), prices[node]))
    start = Clock.monotonic()
    cheapest = diagram.cheapest_adjustment(x, y, costs: costs)
    confirm("{shape}: the cheapest in time", Clock.monotonic() - start < time_allowed)

    :found(members, total) = cheapest else fail Wrong { what: "{shape}: no cheapest set" }
    confirm("{shape}: a valid set", diagram.check_adjustment(x, y, members) is :valid)
    confirm("{shape}: no spare member", not has_spare_member(diagram, members))
    by_name = Map.of_pairs(costs)
    confirm("{shape}: none cheaper", sets.all(set => set.sum(name => by_name[name]) >= total))
  }
}

fn main() {
  var rng = random.new(1)
  for width in [4, 30, 200] {
    try_shape("layers of {width}", layers(width, edit rng), edit rng)
  }

  try_shape("a ladder", ladder(edit rng), edit rng)
  try_shape("common causes", common_causes(edit rng), edit rng)
}
