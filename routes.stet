// Follows the water through a network.

import graph
import ./network { Network }

// The ways that the water runs. Each edge of the graph is one of the `flowing` parts.
pub type Routes {
  graph: graph.Network,
  flowing: List<Size>,
  costs: List<u32>,
  // The junctions where each part's water comes in and goes out.
  downstream: List<(Int, Int)>,
}

// A flow that's no more than `trickle` is only followed if there's no other way around.
pub fn Routes.new(network: Network, flows: [F64], trickle: F64 = 0.0) -> Routes {
  downstream = List<(Int, Int)>.filled_by(flows.size, at => {
    ends = network.ends[at]
    if flows[at] > 0.0 { (ends.from, ends.to) } else { (ends.to, ends.from) }
  })

  flowing = List<Size>.filled_by(flows.size, at => at).filter(at => flows[at] != 0.0)
  directed = graph.Network.from_edges(network.junction_count, flowing.map(at => downstream[at]))
    else panic("a system has under a billion parts")
  costs = flowing.map(at => u32(if flows[at].abs() > trickle { 1 } else { flowing.size }))
  Routes { graph: directed, flowing, costs, downstream }
}

// Returns the parts of the shortest loop from this one's outlet back around to it, which comes
// last. Its own flow mustn't be zero.
pub fn Routes.loop_through(self, part: Size) -> List<Size>? {
  (inlet, outlet) = @downstream[part]
  way_back = try @graph.shortest_path(outlet, inlet, @costs)
  way_back.edges.map(edge => @flowing[edge]) + [part]
}
