fn pipe(from: Int, to: Int) -> Part { Part { from, to, kind: :pipe } }

fn Network.balancing_drops(self, flows: [F64], conductances: [F64]) -> List<F64> {
  @drops(@balancing_pressures(flows, conductances))
}

test "a flow that's forced through one part comes back through the others" {
  network = Network.new([pipe(70, -3), pipe(-3, 70), pipe(70, -3)])
  expect network.balancing_drops([8.0, 0.0, 0.0], [1.0, 1.0, 2.0]) == [-2.0, 2.0, -2.0]
}

type Junction = Int where 0 <= it < 7
type Decade = Int where -3 <= it <= 3

test "every junction balances, however the parts are joined" (
  drawn: List<(Junction, Junction, i8, Decade)>,
) {
  rows = drawn.filter(row => row.0 != row.1)
  flows = rows.map(row => F64(row.2))
  conductances = rows.map(row => F64(10).powi(row.3))
  drops = Network.new(rows.map(row => pipe(row.0, row.1))).balancing_drops(flows, conductances)

  var inflows = [0.0; 7]
  for at, row in rows {
    flow = flows[at] + conductances[at] * drops[at]
    inflows[row.0] -= flow
    inflows[row.1] += flow
  }

  expect inflows.all(inflow => inflow.abs() < 1e-6)
}

test "a long ladder adds no more than one link for each junction" {
  var parts = List<Part>()
  for rung in 1..=500 {
    parts.extend([pipe(rung, rung + 1), pipe(-rung, -rung - 1), pipe(rung, -rung)])
  }

  network = Network.new(parts)
  expect network.link_count <= parts.size + network.junction_count
}
