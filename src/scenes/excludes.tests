// Setting an electrode aside, and bringing it back.
import server/scenarios
import ./recorder {
  Setup, average, end, enough, error, exclude, gist, last_words, marker, play, rejected, restore,
  samples, send, set_up, status, trial, with_server,
}

const cz_and_pz: Setup = Setup { channels: ["Cz", "Pz"], reference: [], conditions: `{"tone":2}` }

test "an electrode that dies is set aside, and brought back once it's mended" with scenarios {
  rows = "[[0,0],[2,4],[5,8],[3,6],[0,7],[2,7],[9,7],[7,7],"
    + "[0,7],[2,7],[7,7],[5,7],[0,0],[2,4],[3,4],[1,2]]"
  with_server(() => {
    set_up(cz_and_pz)
    expect send([samples(0, rows)]) == []
    expect send([marker(2)])
      == [trial(2, "[[-1,1,4,2],[-2,2,6,4]]"), average(1, "[[-1,1,4,2],[-2,2,6,4]]")]
    expect send([marker(6)]) == [rejected(6, "flat", ["Pz"])]

    expect send([exclude("Pz", 4)]) == [`{"type":"excluded","channel":"Pz","from":4}`]
    expect send([marker(10)]) == [
      trial(10, "[[-1,1,6,4],null]"),
      average(2, "[[-1,1,5,3],[-2,2,6,4]]", counts: "[2,1]"),
      enough,
    ]

    expect send([restore("Pz", 12)]) == [`{"type":"restored","channel":"Pz","from":12}`]
    expect send([marker(14)]) == [
      trial(14, "[[-1,1,2,0],[-2,2,2,0]]"),
      average(3, "[[-1,1,4,2],[-2,2,4,2]]", counts: "[3,2]"),
    ]

    counts = `"next_sample":16,"waiting":0,"enough":true,"conditions":{`
      + `"tone":{"wanted":2,"accepted":3,"rejected":1,"missed":0,"counts":[3,2]}}}`
    expect send([status]) == [`{"type":"status",` + counts]
    expect send([end]) == [`{"type":"summary",` + counts]
  })
}

// The window of a marker at 2, and its replies with and without Pz.
const block: Text = samples(0, "[[0,0],[2,4],[5,8],[3,6]]")

const with_pz: List<Text> = [
  trial(2, "[[-1,1,4,2],[-2,2,6,4]]"),
  average(1, "[[-1,1,4,2],[-2,2,6,4]]"),
]

const without_pz: List<Text> = [
  trial(2, "[[-1,1,4,2],null]"),
  average(1, "[[-1,1,4,2],null]", counts: "[1,0]"),
]

test "a trial leaves out a channel that's excluded at any sample of its window" with scenarios {
  with_server(() => {
    expect play(cz_and_pz, [block, exclude("Pz", 3), marker(2)]) == without_pz
    expect play(cz_and_pz, [block, exclude("Pz", 0), restore("Pz", 1), marker(2)]) == without_pz
    expect play(cz_and_pz, [block, exclude("Pz", 1), restore("Pz", 2), marker(2)]) == without_pz
    expect play(cz_and_pz, [marker(2), exclude("Pz", 3), block]) == without_pz
  })
}

test "a trial keeps a channel that's excluded only later, or whose exclusion was taken back"
    with scenarios {
  with_server(() => {
    expect play(cz_and_pz, [block, exclude("Pz", 4), marker(2)]) == with_pz
    expect play(cz_and_pz, [block, exclude("Pz", 999_999_999_999_999), marker(2)]) == with_pz
    expect play(cz_and_pz, [block, exclude("Pz", 1), restore("Pz", 1), marker(2)]) == with_pz
    expect play(cz_and_pz, [block, exclude("Pz", 3), restore("Pz", 0), marker(2)]) == with_pz
  })
}

test "a trial is rejected as excluded, in the setup's order, after incomplete and before the checks"
    with scenarios {
  plain = Setup { channels: ["Cz", "Pz", "Oz"], reference: [] }
  needs_pz = Setup { ..plain, essential: `["Pz"]` }
  oz_jumps = samples(0, "[[0,0,0],[2,4,900],[5,8,-900],[3,6,0]]")
  oz_is_flat = samples(0, "[[0,0,7],[2,4,7],[5,8,7],[3,6,7]]")
  oz_remains: List<Text> = [oz_jumps, exclude("Pz"), exclude("Cz")]
  with_server(() => {
    expect play(plain, oz_remains + [marker(2)]) == [rejected(2, "jump", ["Oz"])]
    expect play(needs_pz, oz_remains + [marker(2)]) == [rejected(2, "excluded", ["Cz", "Pz"])]
    expect play(needs_pz, [oz_is_flat, exclude("Pz"), marker(2)])
      == [rejected(2, "excluded", ["Pz"])]
    expect play(needs_pz, oz_remains + [marker(1)]) == [rejected(1, "incomplete", [])]
    expect play(Setup { ..plain, blink: "null" }, oz_remains + [exclude("Oz"), marker(2)])
      == [rejected(2, "excluded", ["Cz", "Pz", "Oz"])]
  })
}

test "a bad exclude or restore gets an error, and changes nothing" with scenarios {
  is_restore = each(false, true)
  good = if is_restore { restore("Pz", 0) } else { exclude("Pz", 0) }
  with_server(() => {
    set_up(cz_and_pz)
    expect send([block]) == []
    if is_restore { _ = send([exclude("Pz")]) }
    expect send([good.replace("Pz", "Fz")]) == [error("there's no channel named Fz")]
    for from in ["-1", "1000000000000000"] {
      expect send([good.replace("0", from)]) == [error(`"from": must be 0 to 999999999999999`)]
    }

    for field in [`,"from":0`, `,"channel":"Pz"`] {
      expect gist(send([good.replace(field, "")])) == ["error"]
    }

    expect send([marker(2)]) == if is_restore { without_pz } else { with_pz }
  })
}

test "a session takes 10,000 excludes and restores, not counting refused ones" with scenarios {
  restored: Text = `{"type":"restored","channel":"Pz","from":0}`
  with_server(() => {
    set_up(cz_and_pz)
    expect gist(send([block, exclude("Fz")])) == ["error"]
    for _ in 0..20 {
      expect send(List.filled(500, restore("Pz"))) == List.filled(500, restored)
    }

    full = error("a session may have at most 10000 excludes and restores")
    expect send([restore("Cz"), exclude("Pz")]) == [full, full]
    expect send([marker(2)]) == with_pz
  })
}

test "an excluded channel still needs a valid reading in each row" with scenarios {
  with_server(() => {
    for rows in ["[[1]]", "[[1,null]]", "[[1,NaN]]", "[[1,10000001]]"] {
      expect gist(play(cz_and_pz, [exclude("Pz"), samples(0, rows)])) == ["error"]
    }
  })
}

test "a setup with an unknown or repeated essential channel is refused" with scenarios {
  with_server(() => {
    expect last_words(Setup { ..cz_and_pz, essential: `["Fz"]` }.line())
      == error("essential names Fz, which isn't a channel")
    expect last_words(Setup { ..cz_and_pz, essential: `["Cz","Cz"]` }.line())
      == error("essential names a channel twice")
  })
}
