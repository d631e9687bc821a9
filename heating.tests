const pump = Part { from: 0, to: 1, kind: :pump }

fn one_room(need: F64 = 50.0, marks: [F64] = [1.0, 2.5], tolerance: F64 = 0.01) -> System {
  System {
    parts: [pump, Part { from: 1, to: 0, kind: :radiator(Radiator { need, marks }) }],
    tolerance,
  }
}

test "a pump and a radiator make a system, with or without a valve" {
  one_room().validate()
  one_room(marks: []).validate()
}

test "a tolerance or a need has to be finite and above zero" {
  bad = each(0.0, -1.0, F64.nan(), F64.infinity())
  expect one_room(tolerance: bad).validate() fails :bad_tolerance
  expect one_room(need: bad).validate() fails :bad_need(1)
}

test "a mark has to be finite" {
  expect one_room(marks: [1.0, each(F64.nan(), F64.infinity())]).validate() fails :bad_mark(1)
}

test "a system that lacks a pump or a radiator is refused" {
  expect System { parts: [], tolerance: 0.01 }.validate() fails :no_pump
  expect System { parts: [pump], tolerance: 0.01 }.validate() fails :no_radiator
}

test "a part has to join two junctions" {
  var system = one_room()
  system.parts.push(Part { from: 1, to: 1, kind: :pipe })
  expect system.validate() fails :joined_to_itself(2)
}

test "a valve has to be set to one of its marks, and nothing else can be set" {
  one_room().validate_settings([none, 2.5])
  one_room(marks: []).validate_settings([none, none])
  expect one_room().validate_settings([none]) fails :wrong_setting_count
  expect one_room().validate_settings([none, 2.0]) fails :no_such_setting(1)
  expect one_room().validate_settings([none, none]) fails :no_such_setting(1)
  expect one_room().validate_settings([1.0, 1.0]) fails :no_such_setting(0)
  expect one_room(marks: []).validate_settings([none, 1.0]) fails :no_such_setting(1)
}
