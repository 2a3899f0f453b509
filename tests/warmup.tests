import causal { Diagram }

// A study of the effect of Warmup on Injury, which has seven minimal adjustments.
pub fn warmup_study() -> Diagram {
  Diagram.parse("""
    Warmup <- Motivation <- Coach -> Fitness -> Balance -> Warmup -> Control -> Injury
    Fitness <- Genes -> Disorder -> Weakness -> Injury
    Fitness -> Fatigue -> Injury
    Genes -> Fatigue <- Disorder
    Fatigue -> Control
    Motivation -> Past <- Contact -> Control
    """)
}
