fn names(count: Size) -> List<Name> { List.filled_by(count, i => "n{i}") }

fn setup(channels: Size, after: SampleCount, retain: SampleCount, conditions: Size = 1) -> Setup {
  Setup {
    channels: names(channels),
    reference: [],
    before: 1,
    after,
    retain,
    conditions: Map.of(names(conditions), name => (name, TrialCount(1))),
  }
}

// Returns why the setup is refused, or "" if it isn't.
fn problem(setup: Setup) -> Text {
  _ = Plan(setup) catch e { return e.problem }
  ""
}

test "a setup needs channels with different names, and a condition" {
  expect problem(setup(0, 1, 2)) == "there must be 1 to 1024 channels"
  expect problem(setup(1, 1, 2, conditions: 0)) == "there must be 1 to 256 conditions"
  expect problem(Setup { ..setup(2, 1, 2), channels: ["Cz", "Cz"] })
    == "two channels have the same name"
}

test "the reference is made of different channels" {
  expect Plan(Setup { ..setup(3, 1, 2), reference: ["n2", "n0"] }).reference == [2, 0]
  expect problem(Setup { ..setup(3, 1, 2), reference: ["M1"] })
    == "reference names M1, which isn't a channel"
  expect problem(Setup { ..setup(3, 1, 2), reference: ["n1", "n1"] })
    == "reference names a channel twice"
}

test "the essential channels are different channels, and there are none unless they're named" {
  plain = setup(3, 1, 2)
  expect Plan(plain).essential == []
  expect Plan(Setup { ..plain, essential: ["n2", "n0"], unchecked: ["n2"] }).essential == [2, 0]
  expect problem(Setup { ..plain, essential: ["Fz"] })
    == "essential names Fz, which isn't a channel"
  expect problem(Setup { ..plain, essential: ["n1", "n1"] }) == "essential names a channel twice"
}

test "each delay goes to the condition that it names, and the others have none" {
  plain = setup(1, 1, 2, conditions: 3)
  delayed = Setup { ..plain, delays: Map.of_pairs([("n2", 40), ("n0", -2)]) }
  expect Plan(plain).conditions.map(condition => condition.delay) == [0, 0, 0]
  expect Plan(delayed).conditions.map(condition => condition.delay) == [-2, 0, 40]
}

test "every channel is checked for everything, unless the setup says otherwise" {
  plain = setup(3, 1, 2)
  expect Plan(plain).criteria == Criteria {
    flat: 500,
    flat_samples: 2,
    jump: 50_000,
    blink: 150_000,
    drift: 300_000,
    checked: [0, 1, 2],
    blink_channels: [0, 1, 2],
  }

  expect Plan(Setup { ..plain, unchecked: ["n1"] }).criteria.blink_channels == [0, 2]
  expect Plan(Setup { ..plain, unchecked: ["n1"], blink_channels: ["n2"], jump: none }).criteria
    == Criteria { ..Plan(plain).criteria, jump: none, checked: [0, 2], blink_channels: [2] }
  expect problem(Setup { ..plain, unchecked: ["n1"], blink_channels: ["n1"] })
    == "a blink channel can't be unchecked"
}

fn usual_stretch(trial_size: SampleCount) -> Size {
  Plan(setup(1, trial_size - 1, trial_size)).criteria.flat_samples
}

test usual_stretch {
  2         => 2
  19        => 19
  20        => 20
  21        => 20
  40        => 20
  41        => 21
  175       => 88
  1_000_000 => 500_000
}

test "a blink channel may be in the reference, if a blink could still show or none is looked for" {
  lone = Setup { ..setup(3, 1, 2), reference: ["n1"], blink_channels: ["n1"] }
  expect problem(lone)
    == "there must be a blink channel that isn't a lone reference. "
      + "Setting blink to null turns the check off"
  expect problem(Setup { ..lone, blink: none }) == ""
  expect problem(Setup { ..lone, reference: ["n1", "n2"] }) == ""
  expect problem(Setup { ..lone, blink_channels: ["n1", "n2"] }) == ""
}

test "the retained samples must hold a whole trial" {
  expect problem(setup(1, 4, 5)) == ""
  expect problem(setup(1, 4, 4)) == "retain must be at least before + after"
}

test "each quota can be reached, but not passed" {
  expect problem(setup(1024, 1, 2, conditions: 256)) == ""
  expect problem(setup(1025, 1, 2)) == "there must be 1 to 1024 channels"
  expect problem(setup(1, 1, 2, conditions: 257)) == "there must be 1 to 256 conditions"

  expect problem(setup(1000, 999, 8000, conditions: 8)) == ""
  expect problem(setup(1000, 1000, 8000))
    == "a trial would hold 1001000 values, and the limit is 1000000"
  expect problem(setup(1000, 999, 8001))
    == "the retained samples would hold 8001000 values, and the limit is 8000000"
  expect problem(setup(1000, 999, 8000, conditions: 9))
    == "the averages would hold 9000000 values, and the limit is 8000000"
}
