import ./plan { Name, Setup }
import ./volts { Reading }

const channels: List<Name> = ["Fp1", "Cz", "M1"]

fn some_channels() -> List<Name> { channels.filter(_ => each(false, true)) }

test "under any setup that's accepted, a large blink on a named blink channel spoils the trial" {
  named = some_channels()
  setup = Setup {
    channels,
    reference: some_channels(),
    unchecked: some_channels(),
    blink_channels: named,
    before: 1,
    after: 1,
    retain: 2,
    conditions: Map.of_pairs([("tone", 1)]),
    flat: none,
    jump: none,
  }

  agreed = Plan(setup) catch _ { return }
  for blinking in named {
    var samples = Recording(channels.size, 2)
    samples.add(0, [0, 0, 0])
    samples.add(1, channels.map(name => Reading(if name == blinking { 400_000 } else { 0 })))
    expect judge(agreed, samples, Exclusions(channels.size), 1)
      is :spoiled(Finding { artifact: :blink, .. })
  }
}
