// Runs every call on diagrams that are far larger than anyone draws. A call that recursed, or that
// took quadratic time, wouldn't finish. README.md says where listings and the cheapest set can be
// that slow, and those cases aren't here.
import causal { Diagram }
import ./support/checks { Wrong, confirm }

const count = 200_000

fn long_chain() {
  lines = List.filled_by(count, n => "n{n} -> n{n + 1}\n").join("")
  diagram = Diagram.parse(lines + "n0 -> x -> y <- n{count}")
  confirm(
    "a chain's ends",
    diagram.independence(["n0"], ["n{count}"]) is :possibly_dependent(path)
      and path.directions.size == count,
  )
  confirm("a chain's far side", diagram.independent_of(["n0"], ["n1", "x"]).size == count)
  confirm("a chain's paths", diagram.open_paths("x", "y").count() == 2)
  confirm("a chain's adjustment", diagram.find_adjustment("x", "y") == :minimal(["n{count}"]))
  confirm("a chain's cheapest", diagram.cheapest_adjustment("x", "y") == :found(["n{count}"], 1))
  confirm(
    "a chain's alternatives",
    diagram.minimal_adjustments("x", "y").first_items(10).size == 10,
  )
  confirm("a long loop", is_loop(lines + "n{count} -> n0"))
}

fn is_loop(text: Str) -> Bool {
  _ = Diagram.parse(text) catch problem {
    return problem is :cycle(names) and names.size == count + 1
  }

  false
}

fn many_common_causes() {
  diagram = Diagram.parse(List.filled_by(count, n => "x <- a{n} -> b{n} -> y\n").join(""))
  :minimal(members) = diagram.find_adjustment("x", "y") else fail Wrong { what: "no adjustment" }
  confirm("a member for each cause", members.size == count)
  confirm("all the members", diagram.check_adjustment("x", "y", members) is :valid)
  confirm("one member short", diagram.check_adjustment("x", "y", members[1..]) is :leaves_open(_))
  confirm("some back doors", diagram.open_back_doors("x", "y").first_items(10).size == 10)
  confirm("some alternatives", diagram.minimal_adjustments("x", "y").first_items(10).size == 10)

  costs = diagram.variables().map(name => (name, 1_000_000_000))
  cheapest = diagram.cheapest_adjustment("x", "y", costs: costs)
  confirm("the dearest members", cheapest == :found(members, count * 1_000_000_000))

  on_file = diagram.variables().map(name => (name, 0))
  free = diagram.cheapest_adjustment("x", "y", costs: on_file)
  confirm("members that are on file", free == :found(members, 0))
}

fn every_arrow() {
  var arrows = List<(Text, Text)>()
  for effect in 0..1000 {
    for cause in 0..effect { arrows.push(("n{cause}", "n{effect}")) }
  }

  diagram = Diagram.new(arrows)
  confirm("all the arrows", diagram.arrows().size == arrows.size)
  confirm(
    "all that come earlier",
    diagram.find_adjustment("n500", "n999") is :minimal(members) and members.size == 500,
  )
  confirm("the fewest", diagram.cheapest_adjustment("n500", "n999") is :found(_, 500))
  confirm("some paths", diagram.open_paths("n500", "n999").first_items(10).size == 10)
}

fn main() {
  long_chain()
  many_common_causes()
  every_arrow()
}
