// Diagrams that the tests of several calls ask about.

import causal { Diagram }

// A study of the effect of Warmup on Injury, which has seven minimal adjustments.
pub fn warmup_study() -> Diagram {
  Diagram.parse("""
    Warmup <- Motivation <- Coach -> Fitness -> Balance -> Warmup -> Control -> Injury
    Fitness <- Genes -> Disorder -> Weakness -> Injury
    Fitness -> Fatigue -> Injury
    Genes -> Fatigue <- Disorder
    Fatigue -> Control
    Motivation -> Past <- Contact -> Control
    """)
}

// Each of 40 back doors from x to y has its own pair of variables, a1 and b1 to a40 and b40. Either
// one of a pair blocks it, so there are 2^40 minimal adjustments.
pub fn forty_pairs() -> Diagram {
  pairs = List.filled_by(40, n => "x <- a{n + 1} <- b{n + 1} -> y\n").join("")
  Diagram.parse(pairs + "x -> y")
}
