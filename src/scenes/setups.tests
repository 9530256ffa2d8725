// Starting a session. An optional field's own tests are with its subject.
import server/scenarios
import ./recorder { Setup, end, error, gist, last_words, send, set_up, with_server }

test "a session is set up once" with scenarios {
  with_server(() => {
    expect send([Setup {}.line()]) == [`{"type":"ready","trial_size":4}`]
    expect send([Setup {}.line()]) == [error("the session is already set up")]
  })
}

test "a connection that doesn't begin with a good setup is closed" with scenarios {
  with_server(() => {
    expect last_words(end) == error("the first message must be a setup")
    expect last_words(Setup { retain: 3 }.line()) == error("retain must be at least before + after")
    expect last_words("hello") == error("must be JSON, but has a syntax error at byte 0")
    expect last_words(Setup {}.line().replace("retain", "retian"))
      == error("line 1: retian isn't allowed here. Did you mean retain?")
    expect last_words(Setup { conditions: `{"tone":2,"tone":1}` }.line())
      == error(`"conditions.*": appears twice`)
    expect last_words(Setup { before: 0 }.line()) == error(`"before": must be 1 to 1000000`)
  })
}

test "a setup with several faults is told only of the first" with scenarios {
  with_server(() => {
    var setup = Setup {
      retain: 3,
      reference: ["Fz"],
      essential: `["Fz"]`,
      unchecked: `["Fz"]`,
      blink_channels: "[]",
      flat_samples: "null",
      delays: `{"word":1}`,
    }

    expect last_words(setup.line()) == error("retain must be at least before + after")
    setup.retain = 20
    expect last_words(setup.line()) == error("reference names Fz, which isn't a channel")
    setup.reference = ["M1"]
    expect last_words(setup.line()) == error("essential names Fz, which isn't a channel")
    setup.essential = none
    expect last_words(setup.line()) == error("unchecked names Fz, which isn't a channel")
    setup.unchecked = none
    expect last_words(setup.line()) == error(
      "there must be a blink channel that isn't a lone reference. "
        + "Setting blink to null turns the check off"
    )
    setup.blink_channels = none
    expect last_words(setup.line()) == error("flat_samples must be 2 to the trial size, which is 4")
    setup.flat_samples = none
    expect last_words(setup.line()) == error("delays names word, which isn't a condition")
    setup.delays = none
    set_up(setup)
  })
}

test "the name of a channel or a condition has 1 to 64 bytes" with scenarios {
  longest = "ñ".repeat(32)
  name: Text = each(longest, longest + "a", "")
  setup = each(Setup { channels: [name, "M1"] }, Setup { conditions: "\{\"{name}\":1}" })
  with_server(() => {
    expect gist(send([setup.line()])) == [if name == longest { "ready" } else { "error" }]
  })
}
