// Starting a session. An optional field's own tests are with its subject.
import server/scenarios
import ./recorder { Setup, end, error, last_words, send, with_server }

test "a session is set up once" with scenarios {
  with_server(() => {
    expect send([Setup {}.line()]) == [`{"type":"ready","trial_size":4}`]
    expect send([Setup {}.line()]) == [error("the session is already set up")]
  })
}

test "a connection that doesn't begin with a good setup is closed" with scenarios {
  with_server(() => {
    expect last_words(end) == error("the first message must be a setup")
    expect last_words(Setup { retain: 3 }.line()) == error("retain must be at least before + after")
    expect last_words("hello") == error("must be JSON, but has a syntax error at byte 0")
    expect last_words(Setup {}.line().replace("retain", "retian"))
      == error("line 1: retian isn't allowed here. Did you mean retain?")
    expect last_words(Setup { conditions: `{"tone":2,"tone":1}` }.line())
      == error(`"conditions.*": appears twice`)
    expect last_words(Setup { before: 0 }.line()) == error(`"before": must be 1 to 1000000`)
  })
}
