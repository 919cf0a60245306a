// Deposits are in one group if chains lead both ways between them: either they're the same, or a
// contradiction ties them together.
import graph { Graph }
import ./chains { Site }

// The groups are numbered from the bottom up, so no chain leads to a group with a higher number.
pub fn of(site: Site) -> graph.Components {
  steps = Graph.filled_by(site.deposit_count(), (edges, deposit) => {
    for relation in site.touching[deposit] {
      if relation.across(deposit, :down) is some(next) { edges.add(next) }
    }
  })

  steps.strongly_connected_components()
}
