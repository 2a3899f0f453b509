part of dag

pub proof fn leads_into_by_child(dag: Dag, node: Int, set: [Bool]) {
  require set.size == dag.size(), 0 <= node < dag.size()
  claim dag.leads_into(node, set)
    == (set[node]
      or any child in 0..dag.size() { dag.has_arrow(node, child) and dag.leads_into(child, set) })

  prove dag.leads(node, node)
  prove every member in 0..set.size {
    if set[member] and dag.leads(node, member) and member != node {
      any child in 0..dag.size() { dag.has_arrow(node, child) and dag.leads_into(child, set) }
    }
  }

  prove every child in 0..dag.size() {
    every member in 0..set.size {
      if dag.has_arrow(node, child) and dag.leads(child, member) { dag.leads(node, member) }
    }
  }
}

proof fn leads_by_parent(dag: Dag, source: Int, node: Int) {
  require 0 <= source < dag.size(), 0 <= node < dag.size()
  decreases dag.size() - source
  claim dag.leads(source, node)
    == (source == node
      or any parent in 0..dag.size() { dag.leads(source, parent) and dag.has_arrow(parent, node) })

  prove dag.leads(source, source) and dag.leads(node, node)
  prove every child in 0..dag.size() {
    if dag.has_arrow(source, child) {
      dag.leads(child, node)
        == (child == node or any parent in 0..dag.size() {
          dag.leads(child, parent) and dag.has_arrow(parent, node)
        })
    }
  } by {
    leads_by_parent(dag, child, node)
  }
}

pub proof fn leads_on(dag: Dag, source: Int, middle: Int, node: Int) {
  require dag.leads(source, middle)
  decreases max(dag.size() - source, 0)
  claim if dag.leads(middle, node) { dag.leads(source, node) }

  prove every child in 0..dag.size() {
    if dag.has_arrow(source, child) and dag.leads(child, middle) and dag.leads(middle, node) {
      dag.leads(source, node)
    }
  } by {
    leads_on(dag, child, middle, node)
  }
}
