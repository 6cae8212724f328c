import ./samples { Model }

fn stabilities(rig: Rig) -> List<Bool> { rig.branches(1000).map(branch => branch.is_stable()) }

test "only the branch past the last peak is stable" {
  expect stabilities(:one(Model.falling.fan())) == [true]
  expect stabilities(:one(Model.hump.fan())) == [false, true]
  expect stabilities(:one(Model.dip.fan())) == [false, false, true]
  expect stabilities(:one(Model.rising.fan())) == [false]
}

test "the peak itself is unstable, and all that follows is stable" {
  states = Rig.one(Model.hump.fan()).branches(1000)[1].states
  expect not states[0].is_stable()
  expect states[1..].all(state => state.is_stable())
}
