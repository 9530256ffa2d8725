// What all the checks have in common. flatness.tests, blinks.tests and swings.tests have the rest.
import server/scenarios
import ./recorder { Setup, gist, marker, samples, send, set_up, with_server }

test "a rejection gives its reason and its channels" with scenarios {
  with_server(() => {
    set_up(Setup { retain: 6 })
    for sample in [2, 6, 10] { expect send([marker(sample)]) == [] }
    expect send([samples(0, "[[3,0],[3,1],[3,0],[3.4,1]]")])
      == [`{"type":"rejected","sample":2,"condition":"tone","reason":"flat","channels":["Cz"]}`]
    expect gist(send([samples(4, "[[0,0],[1,1],[51,0],[52,1]]")])) == ["rejected 6 jump"]
    expect gist(send([samples(8, "[[0,0],[51,1],[100,0],[151,1]]")])) == ["trial 10", "enough"]
  })
}

test "the setup's limits replace the usual ones" with scenarios {
  with_server(() => {
    set_up(Setup { retain: 6, flat: "null", blink: "20.5" })
    for sample in [2, 6] { expect send([marker(sample)]) == [] }
    expect gist(send([samples(0, "[[0,0],[0,0],[10,0],[20.5,0],[0,0],[0,0],[10,0],[20.501,0]]")]))
      == ["trial 2", "enough", "rejected 6 blink"]
  })
}
