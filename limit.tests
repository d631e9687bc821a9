import ./houses { House, terrace, valve_marks }
import ./radiators { balance }

fn House.limit(self) -> Limit {
  balance(@system, (part, setting, flow) => @pressure(part, setting, flow)).limit
}

test "the farthest of equal radiators limits the rest, however strong the pump is" {
  (pump_pressure, has_spare) = each((3_000.0, false), (40_000.0, true))
  limit = terrace(3, pump_pressure).limit()
  expect limit.radiator == 9 and (limit.spare_pressure > 0.0) == has_spare
  expect limit.circuit == [0, 1, 4, 7, 9, 8, 5, 2]
}

test "a near radiator is the limit if it's harder to supply, even if it was entered backward" {
  var house = terrace(3, 20_000.0)
  house.radiator(-1, 2, 80.0, 2.0, valve_marks)
  expect house.limit().radiator == 10 and house.limit().circuit == [0, 1, 10, 2]
}

test "a feeble pump isn't blamed on a large radiator that's close to it" {
  var house = terrace(6, each(100.0, 1_000.0))
  house.radiator(2, -1, 150.0, 0.02, valve_marks)
  expect house.limit().radiator == 18
}

test "the spare pressure is what's left with the valve wide open" {
  (marks, spare): (List<F64>, F64) = each(([0.5, 2.0, 1.0], 16_875.0), ([], 17_500.0))
  var house = House {}
  house.pump(0, 1, 20_000.0)
  house.radiator(1, 0, 50.0, 1.0, marks)
  expect house.limit().spare_pressure.is_near(spare, 0.01)
}

test "a radiator that no pump drives has no circuit" {
  var house = terrace(3, 20_000.0)
  house.radiator(each(2, 98), 99, 80.0, 0.02, valve_marks)
  expect house.limit().radiator == 10 and house.limit().circuit == []
}
