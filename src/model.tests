// Compares the whole server with a slow, plain model that keeps every sample and every trial. The
// model calls none of the server's code, and has to stay that way.
import json
import random
import server/scenarios { write_bytes }
import ./main

// Everything is small, so that windows overlap, ties are common and each limit is often reached.
// Voltages are in nanovolts.
type Few = Int where 0 <= it <= 3
type Shape { before: Few, after: Few, spare: Few, reference: [Bool; 3], wanted: [Bool; 2] }

type Step =
  | block(rows: Few)
  | long_block(rows: Few)
  | lose(samples: Few)
  | early_marker(by: Few, condition: Bool)
  | late_marker(by: Few, and_by: Few, condition: Bool)

const channels: List<Text> = ["A", "B", "C"]
const conditions: List<Text> = ["low", "high"]
const flat = 2
const jump = 9
const blink = 7

type Mark { sample: Int, condition: Size }

type Model {
  before: Int,
  after: Int,
  retain: Int,
  reference: List<Size>,
  wanted: List<Int>,
  samples: Map<Int, List<Int>> = Map(),
  next: Int = 0,
  sent: List<Mark> = [],
  waiting: List<Mark> = [],
  trials: List<List<List<List<Int>>>> = [[], []],  // by condition, trial, channel and sample
  has_said_enough: Bool = false,
  replies: List<Text> = [],
}

fn rounded_mean(values: [Int]) -> Int {
  (F64(values.sum()) / F64(values.size) + 0.5).floor().to_int() else panic("it's finite")
}

fn spread(values: [Int]) -> Int { values.sorted()[values.size - 1] - values.sorted()[0] }

fn microvolts(nanovolts: Int) -> Text { (F64(nanovolts) / 1000.0).to_fixed(3) }

fn matrix(rows: [List<Int>]) -> Text {
  "[" + rows.map(row => "[" + row.map(value => microvolts(value)).join(",") + "]").join(",") + "]"
}

fn names(positions: [Size]) -> Text { json.encode(positions.map(at => channels[at])) }

fn message(kind: Str, fields: Str) -> Text { "\{\"type\":\"{kind}\",{fields}}" }

fn Mark.fields(self) -> Text {
  "\"sample\":{@sample},\"condition\":\"{conditions[@condition]}\""
}

fn Model.setup(self) -> Text {
  message(
    "setup",
    [
      "\"channels\":{json.encode(channels)},\"reference\":{names(@reference)}",
      "\"before\":{@before},\"after\":{@after},\"retain\":{@retain}",
      "\"conditions\":\{\"low\":{@wanted[0]},\"high\":{@wanted[1]}}",
      "\"flat\":{microvolts(flat)},\"jump\":{microvolts(jump)},\"blink\":{microvolts(blink)}",
      `"blink_channels":["A"]`,
    ].join(","),
  )
}

fn Model.reject(edit self, mark: Mark, reason: Str, bad: [Size]) {
  why = "\"reason\":\"{reason}\",\"channels\":{names(bad)}"
  @replies.push(message("rejected", "{mark.fields()},{why}"))
}

fn Model.answer(edit self, mark: Mark) {
  var rows = List<List<Int>>()
  for number in mark.sample - @before..mark.sample + @after {
    rows.push(@samples.get(number) else return @reject(mark, "incomplete", []))
  }

  all: List<Size> = [0, 1, 2]
  waves = all.map(channel => {
    wave = rows.map(row => {
      row[channel]
        - if @reference.is_empty() { 0 } else { rounded_mean(@reference.map(r => row[r])) }
    })

    wave.map(value => value - rounded_mean(wave[..@before]))
  })

  dead = all.filter(channel => spread(rows.map(row => row[channel])) < flat)
  if not dead.is_empty() { return @reject(mark, "flat", dead) }
  popped =
    all.filter(channel => any at in 1..rows.size { spread(waves[channel][at - 1..at + 1]) > jump })
  if not popped.is_empty() { return @reject(mark, "jump", popped) }
  if spread(waves[0]) > blink { return @reject(mark, "blink", [0]) }

  @trials[mark.condition].push(waves)
  trials = @trials[mark.condition]
  means = all.map(channel => {
    List.filled_by(rows.size, at => rounded_mean(trials.map(trial => trial[channel][at])))
  })

  count = "\"condition\":\"{conditions[mark.condition]}\",\"trials\":{trials.size}"
  @replies.push(message("trial", "{mark.fields()},\"values\":{matrix(waves)}"))
  @replies.push(message("average", "{count},\"values\":{matrix(means)}"))
  if not @has_said_enough and @trials[0].size >= @wanted[0] and @trials[1].size >= @wanted[1] {
    @has_said_enough = true
    @replies.push(`{"type":"enough"}`)
  }
}

fn Model.answer_up_to(edit self, end: Int) {
  due = @waiting.filter(mark => mark.sample + @after <= end).sorted_by(mark => mark.sample)
  @waiting.retain(mark => not due.has(mark))
  for mark in due { @answer(mark) }
}

// These two return the line to send.
fn Model.block(edit self, first: Int, rows: [List<Int>]) -> Text {
  for at, row in rows { @samples[first + at] = row }
  @next = first + rows.size
  @answer_up_to(@next)
  message("samples", "\"first\":{first},\"rows\":{matrix(rows)}")
}

fn Model.mark(edit self, sample: Int, is_high: Bool) -> Text {
  mark = Mark { sample: sample.abs(), condition: if is_high { 1 } else { 0 } }
  if @sent.has(mark) {
    problem = "the {conditions[mark.condition]} marker at {mark.sample} was already sent"
    @replies.push(message("error", "\"message\":\"{problem}\""))
  } else if @next - (mark.sample - @before) > @retain {
    @replies.push(message("missed", mark.fields()))
  } else {
    @waiting.push(mark)
    @answer_up_to(@next)
  }

  @sent.push(mark)
  message("marker", mark.fields())
}

// Plays the steps on the server and on the model, and returns the replies that they agree on.
fn compare(shape: Shape, steps: [Step], seed: u64) -> List<Text> {
  var rng = random.new(seed)
  var model = Model {
    before: shape.before + 1,
    after: shape.after + 1,
    retain: shape.before + shape.after + 2 + shape.spare,
    reference: List.filled_by(3, at => Size(at)).filter(at => shape.reference[at]),
    wanted: shape.wanted.map(is_two => if is_two { 2 } else { 1 }),
  }

  var lines: List<Text> = [model.setup()]
  model.replies.push(message("ready", "\"trial_size\":{model.before + model.after}"))
  for step in steps {
    lines.push(match step {
      :block(rows) => model.block(model.next, noise(edit rng, rows + 1))
      :long_block(rows) => model.block(model.next, noise(edit rng, 4 * rows + 5))
      :lose(samples) => model.block(model.next + samples * samples, noise(edit rng, 1))
      :early_marker(by, condition) => model.mark(model.next + by, condition)
      :late_marker(by, and_by, condition) => model.mark(model.next - by - 2 * and_by, condition)
    })
  }

  lines.push(`{"type":"end"}` + "\n")
  model.answer_up_to(Int.max_value())
  scenarios.run(main.main, settings: ["--listen", "127.0.0.1:8090"], () => {
    text = write_bytes("recorder", lines.join("\n"), 1s).bytes().utf8_lossy()
    replies = text.lines()
    expect replies[replies.size - 1].starts_with(`{"type":"summary"`)
    expect replies[..replies.size - 1].join("\n") == model.replies.join("\n")
  })

  model.replies
}

fn noise(edit rng: random.Rng, rows: Size) -> List<List<Int>> {
  List.filled_by(rows, _ => List.filled_by(3, _ => rng.below(9) - 4))
}

test "the server agrees with the model" (shape: Shape, steps: List<Step>, seed: u64)
    with scenarios {
  _ = compare(shape, steps, seed)
}

test "they agree on a long session that has every kind of reply" with scenarios {
  var rng = random.new(1), steps = List<Step>()
  for _ in 0..300 {
    steps.push(:block(rng.below(4)))
    steps.push(:early_marker(rng.below(4), rng.below(2) == 0))
    steps.push(:late_marker(rng.below(4), rng.below(4), rng.below(2) == 0))
    if rng.below(20) == 0 { steps.push(:lose(rng.below(4))) }
    if rng.below(20) == 0 { steps.push(:long_block(rng.below(4))) }
  }

  shape = Shape {
    before: 1,
    after: 2,
    spare: 2,
    reference: [false, true, true],
    wanted: [true, true],
  }

  replies = compare(shape, steps, 2)
  for word in [
    "trial", "average", "enough", "missed", "error", "flat", "jump", "blink", "incomplete",
  ] {
    expect replies.any(reply => reply.contains("\"{word}\""))
  }
}
