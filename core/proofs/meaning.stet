part of causal

// Along a chain of arrows, the variables' numbers only grow.
proof fn chain_goes_up(diagram: Diagram, chain: [Text], at: Int) {
  require 0 <= at < chain.size, diagram.has_variable(chain[0])
  require every i in 1..chain.size { diagram.has_arrow(chain[i - 1], chain[i]) }
  decreases at
  claim diagram.has_variable(chain[at]) and diagram.nodes[chain[0]] <= diagram.nodes[chain[at]]

  if at > 0 { chain_goes_up(diagram, chain, at - 1) }
}
