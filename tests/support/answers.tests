// Puts an answer in words, so that a test can state all of it on one line.

import causal { Adjustment }

pub fn describe(adjustment: Adjustment) -> Text {
  match adjustment {
    :minimal(names) => "adjust for [{names.join(", ")}]"
    :impossible(obstacle) => "impossible: {obstacle.path} given [{obstacle.given.join(", ")}]"
  }
}
