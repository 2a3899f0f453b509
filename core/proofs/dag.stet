part of dag

proof fn leads_by_parent(dag: Dag, source: Int, node: Int) {
  require 0 <= source < dag.size(), 0 <= node < dag.size()
  decreases dag.size() - source
  claim dag.leads(source, node)
    == (source == node
      or any parent in 0..dag.size() { dag.leads(source, parent) and dag.has_arrow(parent, node) })

  prove every child in 0..dag.size() {
    if dag.has_arrow(source, child) {
      dag.leads(child, node)
        == (child == node or any parent in 0..dag.size() {
          dag.leads(child, parent) and dag.has_arrow(parent, node)
        })
    }
  } by {
    leads_by_parent(dag, child, node)
  }
}

pub proof fn leads_on(dag: Dag, source: Int, middle: Int, node: Int) {
  require dag.leads(source, middle)
  decreases max(dag.size() - source, 0)
  claim if dag.leads(middle, node) { dag.leads(source, node) }

  prove every child in 0..dag.size() {
    if dag.has_arrow(source, child) and dag.leads(child, middle) and dag.leads(middle, node) {
      dag.leads(source, node)
    }
  } by {
    leads_on(dag, child, middle, node)
  }
}
