import ./exclusions { Change }
import ./plan { Name, Setup }
import ./volts { Reading }

const channels: List<Name> = ["Fp1", "Cz", "M1"]

fn some_channels() -> List<Name> { channels.filter(_ => each(false, true)) }

fn plain_setup() -> Setup {
  Setup {
    channels,
    reference: [],
    before: 1,
    after: 1,
    retain: 2,
    conditions: Map.of_pairs([("tone", 1)]),
  }
}

// Judges a trial in which each channel rises from zero by its own amount.
fn judged(setup: Setup, excluded: [Name], rises: List<Reading> = [1000, 2000, 3000]) -> Outcome {
  agreed = Plan(setup) catch e { panic("{e.problem}") }
  var samples = Recording(channels.size, 2), aside = Exclusions(channels.size)
  samples.add(0, [0, 0, 0])
  samples.add(1, rises)
  for channel, name in channels {
    aside.apply(Change { channel, from: 0, is_excluded: excluded.has(name) })
  }

  judge(agreed, samples, aside, start: 0)
}

fn catches_blink_on(blinking: Name, setup: Setup) -> Bool {
  rises = channels.map(name => Reading(if name == blinking { 400_000 } else { 0 }))
  judged(setup, [], rises) is :spoiled(Finding { artifact: :blink, .. })
}

test "under any setup that's accepted, a large blink on a named blink channel spoils the trial" {
  named = some_channels()
  setup = Setup {
    ..plain_setup(),
    reference: some_channels(),
    unchecked: some_channels(),
    blink_channels: named,
    flat: none,
    jump: none,
  }

  _ = Plan(setup) catch _ { return }
  for blinking in named { expect catches_blink_on(blinking, setup) }
}

test "under any setup that's accepted with blink on, there's a blink that it catches" {
  setup = Setup {
    ..plain_setup(),
    reference: some_channels(),
    unchecked: some_channels(),
    blink_channels: if each(false, true) { some_channels() } else { none },
    flat: none,
    jump: none,
  }

  _ = Plan(setup) catch _ { return }
  expect channels.any(blinking => catches_blink_on(blinking, setup))
}

test "a trial needs its essential channels, and at least one" {
  setup = Setup { ..plain_setup(), essential: ["Cz"] }
  expect judged(setup, ["Fp1", "M1"]) == :accepted([none, [0, 2000], none])
  expect judged(setup, ["M1", "Cz"]) == :excluded([1, 2])
  expect judged(Setup { ..plain_setup(), blink: none }, channels) == :excluded([0, 1, 2])
}

test "a trial needs more than half of its reference" {
  expect judged(Setup { ..plain_setup(), reference: ["M1"] }, ["M1"]) == :excluded([2])
  expect judged(Setup { ..plain_setup(), reference: ["Cz", "M1"] }, ["M1"]) == :excluded([2])

  common = Setup { ..plain_setup(), reference: channels }
  expect judged(common, ["M1"]) == :accepted([[0, -500], [0, 500], none])
  expect judged(common, ["Cz", "M1"]) == :excluded([1, 2])
}

test "a trial can't lose its last blink channel, and a lone reference doesn't count as one" {
  lone = Setup { ..plain_setup(), reference: ["M1"] }
  expect judged(lone, ["Fp1"]) is :accepted(_)
  expect judged(lone, ["Fp1", "Cz"]) == :excluded([0, 1])
  expect judged(Setup { ..lone, unchecked: ["Cz"] }, ["Fp1"]) == :excluded([0])
  expect judged(Setup { ..lone, blink: none }, ["Fp1", "Cz"]) is :accepted(_)
  expect judged(Setup { ..lone, blink: none, blink_channels: some([]) }, ["Fp1", "Cz"])
    is :accepted(_)
}
