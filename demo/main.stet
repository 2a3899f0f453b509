// A program that uses the package. It asks what a study of exercise and heart disease has to adjust
// for, when nobody's income or genes are known.
import causal { Diagram }

const beliefs = """
  Exercise -> Weight -> Heart_disease
  Exercise <- Age -> Heart_disease
  Exercise <- Income -> Diet -> Heart_disease
  Income -> Screening <- Genes -> Heart_disease
  unmeasured: Income, Genes
  """

fn print_independence(diagram: Diagram, left: Str, right: Str, given: [Str]) {
  answer = match diagram.independence([left], [right], given) {
    :independent => "independent"
    :possibly_dependent(path) => "may be dependent, through {path}"
  }

  Console.print("  {left} and {right} given [{given.join(", ")}]: {answer}")
}

fn print_assessment(diagram: Diagram, members: [Str]) {
  answer = match diagram.check_adjustment("Exercise", "Heart_disease", members) {
    :valid => "valid"
    :affected(name) => "Exercise affects {name}"
    :leaves_open(path) => "leaves open {path}"
    :unmeasured(name) => "{name} isn't measured"
  }

  Console.print("  [{members.join(", ")}]: {answer}")
}

fn main() {
  diagram = Diagram.parse(beliefs)

  Console.print("Independence")
  print_independence(diagram, "Income", "Genes", [])
  print_independence(diagram, "Income", "Genes", ["Screening"])

  Console.print("Open paths")
  for path in diagram.open_paths("Exercise", "Heart_disease").first_items(10) {
    Console.print("  {path}")
  }

  Console.print("Proposed adjustments")
  print_assessment(diagram, ["Age", "Weight"])
  print_assessment(diagram, ["Age", "Diet", "Screening"])
  print_assessment(diagram, ["Age", "Income"])

  Console.print("Suggested adjustment")
  match diagram.find_adjustment("Exercise", "Heart_disease") {
    :minimal(names) => Console.print("  [{names.join(", ")}]")
    :impossible(obstacle) => Console.print("  none, because of {obstacle.path}")
  }

  Console.print("Alternatives")
  for names in diagram.minimal_adjustments("Exercise", "Heart_disease").first_items(10) {
    Console.print("  [{names.join(", ")}]")
  }

  Console.print("Cheapest adjustment")
  match diagram.cheapest_adjustment("Exercise", "Heart_disease", costs: [("Diet", 40)]) {
    :found(names, total) => Console.print("  [{names.join(", ")}], which costs {total}")
    :impossible(obstacle) => Console.print("  none, because of {obstacle.path}")
  }
}
