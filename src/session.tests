import ./plan { Delay, Setup }

fn new_session(delay: Delay = 0) -> Session {
  setup = Setup {
    channels: ["Cz"],
    reference: [],
    before: 1,
    after: 1,
    retain: 2,
    conditions: Map.of_pairs([("tone", 1)]),
    delays: Map.of_pairs([("tone", delay)]),
  }

  Session(Plan(setup) catch e { panic("{e.problem}") })
}

test "when too many markers wait, only one that would wait too is refused, and may be sent again" {
  var session = new_session()
  for number in 0..10 { session.add_sample(number, [0]) }
  for at in 0..max_waiting { expect session.add_marker(100 + at, "tone") == :in_time }

  expect session.add_marker(50, "tone") fails :too_many_waiting
  expect session.add_marker(1, "tone") == :too_late
  expect session.add_marker(9, "tone") == :in_time
  expect session.next_answer()?.marker.sample == 9

  session.add_sample(100, [0])
  expect session.next_answer()?.marker.sample == 100
  expect session.add_marker(50, "tone") == :too_late
}

test "whether a marker would wait too goes by its delayed window" {
  delay: Delay = each(-5, 5)
  var session = new_session(delay)
  for number in 0..10 { session.add_sample(number, [0]) }
  for at in 0..max_waiting { expect session.add_marker(100 + at, "tone") == :in_time }

  expect session.add_marker(10 - delay, "tone") fails :too_many_waiting
  expect session.add_marker(9 - delay, "tone") == :in_time
}

test "a session takes a million markers, and no more" {
  var session = new_session()
  session.add_sample(max_sample_number, [0])
  for sample in 0..1_000_000 { _ = session.add_marker(sample, "tone") }

  expect session.losses[0].missed == 1_000_000
  expect session.add_marker(1_000_000, "tone") fails :too_many_markers
}
