// Compares the whole server with a slow, plain model that keeps every sample and every trial. The
// model calls none of the server's code, and has to stay that way.
import json
import random
import server/scenarios { write_bytes }
import ./main

// Everything is small, so that windows overlap, ties are common and each limit is often reached.
type Few = Int where 0 <= it <= 3

type Shape {
  before: Few,
  after: Few,
  spare: Few,
  channels: List<Role>,
  names_blink_channels: Bool,
  names_backward: Bool,
  wanted: List<Few>,
  unit: Unit,
  flat: Limit,
  jump: Limit,
  blink: Limit,
} where 1 <= channels.size <= 4 and 1 <= wanted.size <= 3

type Role { is_reference: Bool, checks: Checks }
type Checks = all | all_but_blinks | unchecked
type Limit = given(Few) | usual | off

// A reading is up to four of these either way. The middle three land on the usual limits.
table Unit   | nanovolts: Int {
  finest     | 1
  near_flat  | 250
  near_jump  | 10_000
  near_blink | 25_000
  largest    | 2_500_000_000
}

type Step =
  | block(rows: Few)
  | long_block(rows: Few)
  | lose(samples: Few)
  | early_marker(by: Few, condition: Few)
  | late_marker(by: Few, and_by: Few, condition: Few)

const channel_names: List<Text> = ["A", "B", "C", "D"]
const condition_names: List<Text> = ["low", "high", "loud"]

type Mark { sample: Int, condition: Size }

// Voltages are in nanovolts.
type Model {
  shape: Shape,
  before: Int,
  after: Int,
  retain: Int,
  wanted: List<Int>,
  flat: Int?,
  jump: Int?,
  blink: Int?,
  samples: Map<Int, List<Int>> = Map(),
  next: Int = 0,
  sent: List<Mark> = [],
  waiting: List<Mark> = [],
  trials: List<List<List<List<Int>>>> = [[], [], []],  // by condition, trial, channel and sample
  has_said_enough: Bool = false,
  replies: List<Text> = [],
}

// A limit that's given is `least` units or a few more, and at most 10 V.
fn Limit.nanovolts(self, unit: Unit, least: Int, usual: Int) -> Int? {
  match self {
    :given(more) => min((least + more) * unit.nanovolts, 10_000_000_000)
    :usual => usual
    :off => none
  }
}

fn Model.new(shape: Shape) -> Model {
  Model {
    shape,
    before: shape.before + 1,
    after: shape.after + 1,
    retain: shape.before + shape.after + 2 + shape.spare,
    wanted: shape.wanted.map(more => more + 1),
    flat: shape.flat.nanovolts(shape.unit, 0, usual: 500),
    jump: shape.jump.nanovolts(shape.unit, 6, usual: 50_000),
    blink: shape.blink.nanovolts(shape.unit, 6, usual: 150_000),
  }
}

fn Model.channels_where(self, is_wanted: fn(Role) -> Bool) -> List<Size> {
  List.filled_by(@shape.channels.size, at => Size(at)).filter(at => is_wanted(@shape.channels[at]))
}

fn rounded_mean(values: [Int]) -> Int {
  (F64(values.sum()) / F64(values.size) + 0.5).floor().to_int() else panic("it's finite")
}

fn spread(values: [Int]) -> Int { values.sorted()[values.size - 1] - values.sorted()[0] }

fn microvolts(nanovolts: Int) -> Text { (F64(nanovolts) / 1000.0).to_fixed(3) }

fn matrix(rows: [List<Int>]) -> Text {
  "[" + rows.map(row => "[" + row.map(value => microvolts(value)).join(",") + "]").join(",") + "]"
}

fn names(positions: [Size]) -> Text { json.encode(positions.map(at => channel_names[at])) }

fn message(kind: Str, fields: Str) -> Text { "\{\"type\":\"{kind}\",{fields}}" }

fn Mark.fields(self) -> Text {
  "\"sample\":{@sample},\"condition\":\"{condition_names[@condition]}\""
}

fn Model.setup(self) -> Text {
  wanted = List.filled_by(@wanted.size, at => "\"{condition_names[at]}\":{@wanted[at]}")
  var fields: List<Text> = [
    "\"channels\":{names(@channels_where(_ => true))}",
    @list_field("reference", @channels_where(role => role.is_reference)),
    "\"before\":{@before},\"after\":{@after},\"retain\":{@retain}",
    "\"conditions\":\{{wanted.join(",")}}",
  ]

  if @shape.flat is not :usual { fields.push(limit_field("flat", @flat)) }
  if @shape.jump is not :usual { fields.push(limit_field("jump", @jump)) }
  if @shape.blink is not :usual { fields.push(limit_field("blink", @blink)) }
  unchecked = @channels_where(role => role.checks is :unchecked)
  if not unchecked.is_empty() { fields.push(@list_field("unchecked", unchecked)) }
  if @shape.names_blink_channels {
    fields.push(@list_field("blink_channels", @channels_where(role => role.checks is :all)))
  }

  message("setup", fields.join(","))
}

fn Model.list_field(self, field: Str, positions: List<Size>) -> Text {
  "\"{field}\":{names(if @shape.names_backward { positions.reversed() } else { positions })}"
}

fn limit_field(field: Str, limit: Int?) -> Text {
  "\"{field}\":{limit.map(nanovolts => microvolts(nanovolts)) else "null"}"
}

fn Model.reject(edit self, mark: Mark, reason: Str, bad: [Size]) {
  why = "\"reason\":\"{reason}\",\"channels\":{names(bad)}"
  @replies.push(message("rejected", "{mark.fields()},{why}"))
}

fn Model.answer(edit self, mark: Mark) {
  var rows = List<List<Int>>()
  for number in mark.sample - @before..mark.sample + @after {
    rows.push(@samples.get(number) else return @reject(mark, "incomplete", []))
  }

  all = @channels_where(_ => true)
  reference = @channels_where(role => role.is_reference)
  waves = all.map(channel => {
    wave = rows.map(row => {
      row[channel] - if reference.is_empty() { 0 } else { rounded_mean(reference.map(r => row[r])) }
    })

    wave.map(value => value - rounded_mean(wave[..@before]))
  })

  checked = @channels_where(role => role.checks is not :unchecked)
  dead = checked.filter(channel => {
    @flat is some(limit) and spread(rows.map(row => row[channel])) < limit
  })

  if not dead.is_empty() { return @reject(mark, "flat", dead) }
  popped = checked.filter(channel => {
    @jump is some(limit)
      and any at in 1..rows.size { spread(waves[channel][at - 1..at + 1]) > limit }
  })

  if not popped.is_empty() { return @reject(mark, "jump", popped) }
  blinking = checked.filter(channel => {
    is_watched = @shape.channels[channel].checks is :all or not @shape.names_blink_channels
    is_watched and @blink is some(limit) and spread(waves[channel]) > limit
  })

  if not blinking.is_empty() { return @reject(mark, "blink", blinking) }

  @trials[mark.condition].push(waves)
  trials = @trials[mark.condition]
  means = all.map(channel => {
    List.filled_by(rows.size, at => rounded_mean(trials.map(trial => trial[channel][at])))
  })

  count = "\"condition\":\"{condition_names[mark.condition]}\",\"trials\":{trials.size}"
  @replies.push(message("trial", "{mark.fields()},\"values\":{matrix(waves)}"))
  @replies.push(message("average", "{count},\"values\":{matrix(means)}"))
  if not @has_said_enough and every at, wanted in @wanted { @trials[at].size >= wanted } {
    @has_said_enough = true
    @replies.push(`{"type":"enough"}`)
  }
}

fn Model.answer_up_to(edit self, end: Int) {
  due = @waiting.filter(mark => mark.sample + @after <= end).sorted_by(mark => mark.sample)
  @waiting.retain(mark => not due.has(mark))
  for mark in due { @answer(mark) }
}

// These two return the line to send.
fn Model.block(edit self, first: Int, rows: [List<Int>]) -> Text {
  for at, row in rows { @samples[first + at] = row }
  @next = first + rows.size
  @answer_up_to(@next)
  message("samples", "\"first\":{first},\"rows\":{matrix(rows)}")
}

fn Model.mark(edit self, sample: Int, condition: Few) -> Text {
  mark = Mark { sample: sample.abs(), condition: condition % @wanted.size }
  if @sent.has(mark) {
    problem = "the {condition_names[mark.condition]} marker at {mark.sample} was already sent"
    @replies.push(message("error", "\"message\":\"{problem}\""))
  } else if @next - (mark.sample - @before) > @retain {
    @replies.push(message("missed", mark.fields()))
  } else {
    @waiting.push(mark)
    @answer_up_to(@next)
  }

  @sent.push(mark)
  message("marker", mark.fields())
}

// Plays the steps on the server and on the model, and returns the replies that they agree on.
fn compare(shape: Shape, steps: [Step], seed: u64) -> List<Text> {
  var rng = random.new(seed)
  var model = Model(shape)
  var lines: List<Text> = [model.setup()]
  model.replies.push(message("ready", "\"trial_size\":{model.before + model.after}"))
  for step in steps {
    lines.push(match step {
      :block(rows) => model.block(model.next, shape.noise(edit rng, rows + 1))
      :long_block(rows) => model.block(model.next, shape.noise(edit rng, 4 * rows + 5))
      :lose(samples) => model.block(model.next + samples * samples, shape.noise(edit rng, 1))
      :early_marker(by, condition) => model.mark(model.next + by, condition)
      :late_marker(by, and_by, condition) => model.mark(model.next - by - 2 * and_by, condition)
    })
  }

  lines.push(`{"type":"end"}` + "\n")
  model.answer_up_to(Int.max_value())
  scenarios.run(main.main, settings: ["--listen", "127.0.0.1:8090"], () => {
    text = write_bytes("recorder", lines.join("\n"), 1s).bytes().utf8_lossy()
    replies = text.lines()
    expect replies[replies.size - 1].starts_with(`{"type":"summary"`)
    expect replies[..replies.size - 1].join("\n") == model.replies.join("\n")
  })

  model.replies
}

fn Shape.noise(self, edit rng: random.Rng, rows: Size) -> List<List<Int>> {
  List.filled_by(
    rows,
    _ => List.filled_by(@channels.size, _ => (rng.below(9) - 4) * @unit.nanovolts),
  )
}

test "the server agrees with the model" (shape: Shape, steps: List<Step>, seed: u64)
    with scenarios {
  _ = compare(shape, steps, seed)
}

test "they agree on a long session that has every kind of reply" with scenarios {
  var rng = random.new(1), steps = List<Step>()
  for _ in 0..300 {
    steps.push(:block(rng.below(4)))
    steps.push(:early_marker(rng.below(4), rng.below(2)))
    steps.push(:late_marker(rng.below(4), rng.below(4), rng.below(2)))
    if rng.below(20) == 0 { steps.push(:lose(rng.below(4))) }
    if rng.below(20) == 0 { steps.push(:long_block(rng.below(4))) }
  }

  shape = Shape {
    before: 1,
    after: 2,
    spare: 2,
    channels: [
      Role { is_reference: false, checks: :all },
      Role { is_reference: true, checks: :all_but_blinks },
      Role { is_reference: true, checks: :all_but_blinks },
    ],
    names_blink_channels: true,
    names_backward: false,
    wanted: [1, 1],
    unit: :finest,
    flat: :given(2),
    jump: :given(3),
    blink: :given(1),
  }

  replies = compare(shape, steps, 2)
  for word in [
    "trial", "average", "enough", "missed", "error", "flat", "jump", "blink", "incomplete",
  ] {
    expect replies.any(reply => reply.contains("\"{word}\""))
  }
}
