// Compares the whole server with a slow, plain model that keeps every sample and every trial. The
// model calls none of the server's code, and has to stay that way.
import json
import random
import server/scenarios { write_bytes }
import ./main

// Everything is small, so that windows overlap, ties are common and each limit is often reached.
type Few = Int where 0 <= it <= 3

// A delay may be longer than a trial, or than all that's retained.
type Lag = Int where -12 <= it <= 12

type Shape {
  before: Few,
  after: Few,
  spare: Few,
  channels: List<Role>,
  names_blink_channels: Bool,
  names_backward: Bool,
  wanted: List<Few>,
  unit: Unit,
  flat: Limit,
  stretch: Stretch,
  jump: Limit,
  blink: Limit,
  drift: Limit,
} where 1 <= channels.size <= 4 and 1 <= wanted.size <= 3

type Role { is_reference: Bool, checks: Checks, is_essential: Bool = false }
type Checks = all | all_but_blinks | unchecked
type Limit = given(Few) | usual | off
type Stretch = short(Few) | whole | usual

// A reading is up to four of these either way. The middle four land on the usual limits.
table Unit   | nanovolts: Int {
  finest     | 1
  near_flat  | 250
  near_jump  | 10_000
  near_blink | 25_000
  near_drift | 50_000
  largest    | 2_500_000_000
}

type Step =
  | block(rows: Few)
  | long_block(rows: Few)
  | empty_block(at: Few)
  | lose(samples: Few)
  | early_marker(by: Few, condition: Few)
  | late_marker(by: Few, and_by: Few, condition: Few)
  | exclude(channel: Few, back: Few, ahead: Few)
  | restore(channel: Few, back: Few, ahead: Few)
  | status
  | mistake(Mistake)

// The bad blocks skip ahead and have good rows too, so it would show if any part were taken.
type Mistake =
  | repeated_block(back: Few)
  | ragged_block(good_rows: Few, is_wide: Bool)
  | loud_block(good_rows: Few)
  | non_finite_block(good_rows: Few, word: Few)
  | unknown_condition
  | unknown_channel
  | second_setup
  | blank_line

const channel_names: List<Text> = ["A", "B", "C", "D"]
const condition_names: List<Text> = ["low", "high", "loud"]

type Mark { sample: Int, condition: Size }

type Switch { channel: Size, from: Int, is_off: Bool }

// Voltages are in nanovolts.
type Model {
  shape: Shape,
  before: Int,
  after: Int,
  retain: Int,
  wanted: List<Int>,
  delays: List<Lag?>,  // by condition, with none for one that the setup doesn't name
  flat: Int?,
  flat_samples: Int,
  jump: Int?,
  blink: Int?,
  drift: Int?,
  samples: Map<Int, List<Int>> = Map(),
  next: Int = 0,
  sent: List<Mark> = [],
  waiting: List<Mark> = [],
  switches: List<Switch> = [],
  trials: List<List<List<List<Int>?>>> = [[], [], []],  // by condition, trial, channel and sample
  rejected: List<Mark> = [],
  missed: List<Mark> = [],
  has_said_enough: Bool = false,
  replies: List<Text> = [],  // to the latest line
}

type Exchange { line: Text, replies: List<Text> }

// A limit that's given is `least` units or a few more, and at most 10 V.
fn Limit.nanovolts(self, unit: Unit, least: Int, usual: Int) -> Int? {
  match self {
    :given(more) => min((least + more) * unit.nanovolts, 10_000_000_000)
    :usual => usual
    :off => none
  }
}

fn Model.new(shape: Shape, delays: [Lag?]) -> Model {
  size = shape.before + shape.after + 2
  Model {
    shape,
    before: shape.before + 1,
    after: shape.after + 1,
    retain: size + shape.spare,
    wanted: shape.wanted.map(more => more + 1),
    delays: delays[..shape.wanted.size],
    flat: shape.flat.nanovolts(shape.unit, 0, usual: 500),
    flat_samples: match shape.stretch {
      :short(more) => min(2 + more, size)
      :whole | :usual => size  // These trials all have fewer than 20 samples.
    },
    jump: shape.jump.nanovolts(shape.unit, 6, usual: 50_000),
    blink: shape.blink.nanovolts(shape.unit, 6, usual: 150_000),
    drift: shape.drift.nanovolts(shape.unit, 6, usual: 300_000),
  }
}

fn Model.channels_where(self, is_wanted: fn(Role) -> Bool) -> List<Size> {
  List.filled_by(@shape.channels.size, at => Size(at)).filter(at => is_wanted(@shape.channels[at]))
}

fn rounded_mean(values: [Int]) -> Int {
  (F64(values.sum()) / F64(values.size) + 0.5).floor().to_int() else panic("it's finite")
}

fn spread(values: [Int]) -> Int { values.sorted()[values.size - 1] - values.sorted()[0] }

fn microvolts(nanovolts: Int) -> Text { (F64(nanovolts) / 1000.0).to_fixed(3) }

fn voltages(row: [Int]) -> Text { "[" + row.map(value => microvolts(value)).join(",") + "]" }

fn matrix(rows: [List<Int>]) -> Text { "[" + rows.map(row => voltages(row)).join(",") + "]" }

fn values_field(waves: [List<Int>?]) -> Text {
  places = waves.map(place => place.map(wave => voltages(wave)) else "null")
  "\"values\":[{places.join(",")}]"
}

fn names(positions: [Size]) -> Text { json.encode(positions.map(at => channel_names[at])) }

fn message(kind: Str, fields: Str) -> Text { "\{\"type\":\"{kind}\",{fields}}" }

fn Mark.fields(self) -> Text {
  "\"sample\":{@sample},\"condition\":\"{condition_names[@condition]}\""
}

fn Model.setup(self) -> Text {
  wanted = List.filled_by(@wanted.size, at => "\"{condition_names[at]}\":{@wanted[at]}")
  var fields: List<Text> = [
    "\"channels\":{names(@channels_where(_ => true))}",
    @list_field("reference", @channels_where(role => role.is_reference)),
    "\"before\":{@before},\"after\":{@after},\"retain\":{@retain}",
    "\"conditions\":\{{wanted.join(",")}}",
  ]

  if @shape.flat is not :usual { fields.push(limit_field("flat", @flat)) }
  if @shape.stretch is not :usual { fields.push("\"flat_samples\":{@flat_samples}") }
  if @shape.jump is not :usual { fields.push(limit_field("jump", @jump)) }
  if @shape.blink is not :usual { fields.push(limit_field("blink", @blink)) }
  if @shape.drift is not :usual { fields.push(limit_field("drift", @drift)) }
  unchecked = @channels_where(role => role.checks is :unchecked)
  if not unchecked.is_empty() { fields.push(@list_field("unchecked", unchecked)) }
  essential = @channels_where(role => role.is_essential)
  if not essential.is_empty() { fields.push(@list_field("essential", essential)) }
  if @shape.names_blink_channels {
    fields.push(@list_field("blink_channels", @channels_where(role => role.checks is :all)))
  }

  var delays = List<Text>()
  for at, named in @delays {
    if named is some(delay) { delays.push("\"{condition_names[at]}\":{delay}") }
  }

  if @shape.names_backward { delays.reverse() }
  if not delays.is_empty() { fields.push("\"delays\":\{{delays.join(",")}}") }
  message("setup", fields.join(","))
}

fn Model.list_field(self, field: Str, positions: List<Size>) -> Text {
  "\"{field}\":{names(if @shape.names_backward { positions.reversed() } else { positions })}"
}

fn limit_field(field: Str, limit: Int?) -> Text {
  "\"{field}\":{limit.map(nanovolts => microvolts(nanovolts)) else "null"}"
}

fn Model.reject(edit self, mark: Mark, reason: Str, bad: [Size]) {
  @rejected.push(mark)
  why = "\"reason\":\"{reason}\",\"channels\":{names(bad)}"
  @replies.push(message("rejected", "{mark.fields()},{why}"))
}

// The latest message that speaks of a sample decides.
fn Model.is_excluded(self, channel: Size, sample: Int) -> Bool {
  @switches.last_where(each => each.channel == channel and each.from <= sample)?.is_off else false
}

fn Model.is_blink_channel(self, channel: Size) -> Bool {
  checks = @shape.channels[channel].checks
  checks is :all or (checks is :all_but_blinks and not @shape.names_blink_channels)
}

fn Model.is_too_much(self, left_out: [Size]) -> Bool {
  if left_out.any(channel => @shape.channels[channel].is_essential) { return true }
  if left_out.size == @shape.channels.size { return true }

  reference = @channels_where(role => role.is_reference)
  gone = left_out.count(channel => reference.has(channel))
  if gone > 0 and gone >= reference.size - gone { return true }

  @is_blind_without(left_out)
}

fn Model.is_blind_without(self, left_out: [Size]) -> Bool {
  var watchers = @channels_where(_ => true).filter(channel => @is_blink_channel(channel))
  watchers.retain(channel => not left_out.has(channel))
  reference = @channels_where(role => role.is_reference)
  if reference is [lone] { watchers.retain(channel => channel != lone) }
  @blink is not none and watchers.is_empty()
}

fn Model.counts_field(self, condition: Size) -> Text {
  trials = @trials[condition]
  if trials.all(trial => trial.all(wave => wave is not none)) { return "" }
  counts = @channels_where(_ => true).map(at => trials.count(trial => trial[at] is not none))
  ",\"counts\":{json.encode(counts)}"
}

fn Model.heard_at(self, mark: Mark) -> Int { mark.sample + (@delays[mark.condition] else 0) }

fn Model.stays_still(self, values: [Int]) -> Bool {
  @flat is some(limit)
    and any end in @flat_samples..=values.size { spread(values[end - @flat_samples..end]) < limit }
}

fn Model.answer(edit self, mark: Mark) {
  heard = @heard_at(mark)
  var rows = List<List<Int>>()
  for number in heard - @before..heard + @after {
    rows.push(@samples.get(number) else return @reject(mark, "incomplete", []))
  }

  all = @channels_where(_ => true)
  left_out = all.filter(channel => {
    any number in heard - @before..heard + @after { @is_excluded(channel, number) }
  })

  if @is_too_much(left_out) { return @reject(mark, "excluded", left_out) }
  reference = @channels_where(role => role.is_reference).filter(at => not left_out.has(at))
  waves = all.map(channel => {
    wave = rows.map(row => {
      row[channel] - if reference.is_empty() { 0 } else { rounded_mean(reference.map(r => row[r])) }
    })

    wave.map(value => value - rounded_mean(wave[..@before]))
  })

  checked =
    @channels_where(role => role.checks is not :unchecked).filter(at => not left_out.has(at))
  dead = checked.filter(channel => {
    @stays_still(rows.map(row => row[channel]))
      or (not @shape.channels[channel].is_reference and @stays_still(waves[channel]))
  })

  if not dead.is_empty() { return @reject(mark, "flat", dead) }
  popped = checked.filter(channel => {
    @jump is some(limit)
      and any at in 1..rows.size { spread(waves[channel][at - 1..at + 1]) > limit }
  })

  if not popped.is_empty() { return @reject(mark, "jump", popped) }
  blinking = checked.filter(channel => {
    @is_blink_channel(channel) and @blink is some(limit) and spread(waves[channel]) > limit
  })

  if not blinking.is_empty() { return @reject(mark, "blink", blinking) }
  drifting = checked.filter(channel => @drift is some(limit) and spread(waves[channel]) > limit)
  if not drifting.is_empty() { return @reject(mark, "drift", drifting) }

  kept = all.map(channel => if left_out.has(channel) { none } else { some(copy waves[channel]) })
  @trials[mark.condition].push(kept)
  trials = @trials[mark.condition]
  means: List<List<Int>?> = all.map(channel => {
    behind = trials.filter_map(trial => copy trial[channel])
    if behind.is_empty() { return none }
    List.filled_by(rows.size, at => rounded_mean(behind.map(wave => wave[at])))
  })

  count = "\"condition\":\"{condition_names[mark.condition]}\",\"trials\":{trials.size}"
  @replies.push(message("trial", "{mark.fields()},{values_field(kept)}"))
  @replies.push(message("average", "{count}{@counts_field(mark.condition)},{values_field(means)}"))
  if not @has_said_enough and every at, wanted in @wanted { @trials[at].size >= wanted } {
    @has_said_enough = true
    @replies.push(`{"type":"enough"}`)
  }
}

fn Model.answer_up_to(edit self, end: Int) {
  due = @waiting.filter(mark => @heard_at(mark) + @after <= end).sorted_by(mark => mark.sample)
  @waiting.retain(mark => not due.has(mark))
  for mark in due { @answer(mark) }
}

fn Model.refuse(edit self, problem: Str) {
  @replies.push(message("error", "\"message\":{json.quote(problem)}"))
}

fn Model.report(edit self, kind: Str) {
  counts = List.filled_by(@wanted.size, at => {
    rejected = @rejected.count(mark => mark.condition == at)
    missed = @missed.count(mark => mark.condition == at)
    "\"{condition_names[at]}\":\{\"wanted\":{@wanted[at]},\"accepted\":{@trials[at].size},"
      + "\"rejected\":{rejected},\"missed\":{missed}{@counts_field(at)}}"
  })

  progress = "\"next_sample\":{@next},\"waiting\":{@waiting.size},\"enough\":{@has_said_enough}"
  @replies.push(message(kind, "{progress},\"conditions\":\{{counts.join(",")}}"))
}

fn block_line(first: Int, rows: [List<Int>]) -> Text {
  message("samples", "\"first\":{first},\"rows\":{matrix(rows)}")
}

// These five return the line to send.
fn Model.block(edit self, first: Int, rows: [List<Int>]) -> Text {
  for at, row in rows {
    @samples[first + at] = row
    @next = first + at + 1
    @answer_up_to(@next)
  }

  block_line(first, rows)
}

fn Model.mark(edit self, sample: Int, condition: Few) -> Text {
  mark = Mark { sample: sample.abs(), condition: condition % @wanted.size }
  if @sent.has(mark) {
    @refuse("the {condition_names[mark.condition]} marker at {mark.sample} was already sent")
  } else if @next - (@heard_at(mark) - @before) > @retain {
    @missed.push(mark)
    @replies.push(message("missed", mark.fields()))
  } else {
    @waiting.push(mark)
    @answer_up_to(@next)
  }

  @sent.push(mark)
  message("marker", mark.fields())
}

fn Model.switch(edit self, channel: Few, from: Int, is_off: Bool) -> Text {
  switch = Switch { channel: channel % @shape.channels.size, from: from.abs(), is_off }
  fields = "\"channel\":\"{channel_names[switch.channel]}\",\"from\":{switch.from}"
  @switches.push(switch)
  @replies.push(message(if is_off { "excluded" } else { "restored" }, fields))
  message(if is_off { "exclude" } else { "restore" }, fields)
}

fn Model.mistake(edit self, mistake: Mistake, edit rng: random.Rng) -> Text {
  width = @shape.channels.size
  match mistake {
    :repeated_block(back) => {
      first = @next - 1 - back
      @refuse(
        if first < 0 {
          `"first": must be 0 to 999999999999999`
        } else {
          "samples can't go back: the next one is {@next}"
        }
      )

      block_line(first, @shape.noise(edit rng, 3))
    }
    :ragged_block(good_rows, is_wide) => {
      var rows = @shape.noise(edit rng, 4)
      rows[good_rows] = List.filled(if is_wide { width + 1 } else { width - 1 }, 0)
      @refuse("each row must have {width} values, one for each channel")
      block_line(@next + 1, rows)
    }
    :loud_block(good_rows) => {
      var rows = @shape.noise(edit rng, 4)
      rows[good_rows][0] = 10_000_000_001
      @refuse("\"rows[{good_rows}][0]\": must be -10000000.0 to 10000000.0")
      block_line(@next + 1, rows)
    }
    :non_finite_block(good_rows, word) => {
      var rows = @shape.noise(edit rng, 4)
      rows[good_rows][width - 1] = 10_000_000_001  // No other reading is written like this one.
      line = block_line(@next + 1, rows)
      at = line.find_bytes("10000000.001") else panic("it was just written")
      @refuse("at byte {at}: a number must be finite. If a sample is lost, skip its number")
      line.replace("10000000.001", ["NaN", "Infinity", "-Infinity"][word % 3])
    }
    :unknown_condition => {
      @refuse("there's no condition named Low")
      message("marker", "\"sample\":{@next},\"condition\":\"Low\"")
    }
    :unknown_channel => {
      @refuse("there's no channel named a")
      message("exclude", `"channel":"a","from":0`)
    }
    :second_setup => {
      @refuse("the session is already set up")
      @setup()
    }
    :blank_line => {
      @refuse("must be JSON, but is empty")
      ""
    }
  }
}

fn Model.step(edit self, step: Step, edit rng: random.Rng) -> Text {
  match step {
    :block(rows) => @block(@next, @shape.noise(edit rng, rows + 1))
    :long_block(rows) => @block(@next, @shape.noise(edit rng, 4 * rows + 5))
    :empty_block(at) => block_line((@next + at - 2).abs(), [])
    :lose(samples) => @block(@next + samples * samples, @shape.noise(edit rng, 1))
    :early_marker(by, condition) => @mark(@next + by, condition)
    :late_marker(by, and_by, condition) => @mark(@next - by - 2 * and_by, condition)
    :exclude(channel, back, ahead) => @switch(channel, @next - 3 * back + ahead, is_off: true)
    :restore(channel, back, ahead) => @switch(channel, @next - 3 * back + ahead, is_off: false)
    :status => {
      @report("status")
      `{"type":"status"}`
    }
    :mistake(mistake) => @mistake(mistake, edit rng)
  }
}

fn Shape.noise(self, edit rng: random.Rng, rows: Size) -> List<List<Int>> {
  List.filled_by(rows, _ => {
    List.filled_by(@channels.size, _ => (rng.below(9) - 4) * @unit.nanovolts)
  })
}

// A whole session: each line that the recorder sends, with the replies that it should get.
fn script(shape: Shape, steps: [Step], seed: u64, delays: [Lag?; 3] = [none; 3]) -> List<Exchange> {
  var rng = random.new(seed), model = Model(shape, delays)
  if model.is_blind_without([]) {
    model.refuse(
      "there must be a blink channel that isn't a lone reference. "
        + "Setting blink to null turns the check off"
    )
    return [Exchange { line: model.setup(), replies: model.replies }]
  }

  ready = message("ready", "\"trial_size\":{model.before + model.after}")
  var exchanges: List<Exchange> = [Exchange { line: model.setup(), replies: [ready] }]
  for step in steps {
    line = model.step(step, edit rng)
    exchanges.push(Exchange { line, replies: replace(edit model.replies, []) })
  }

  model.answer_up_to(Int.max_value())
  model.report("summary")
  exchanges + [Exchange { line: `{"type":"end"}`, replies: model.replies }]
}

// Plays a session twice: a line at a time, to see which line each reply follows, and all at once.
fn compare(exchanges: [Exchange]) {
  scenarios.run(main.main, settings: ["--listen", "127.0.0.1:8090"], () => {
    for at, exchange in exchanges {
      reply = write_bytes("patient", "{exchange.line}\n", 1s)
      expect reply.bytes().utf8_lossy() == as_lines(exchange.replies)
      expect reply.is_closed() == (at == exchanges.size - 1)
    }

    reply = write_bytes("hasty", as_lines(exchanges.map(exchange => exchange.line)), 1s)
    expect reply.bytes().utf8_lossy() == as_lines(exchanges.flat_map(exchange => exchange.replies))
  })
}

// A setup that's refused is tried again with blink off, so that every shape gets a session.
fn compare_on(shape: Shape, steps: [Step], seed: u64, delays: [Lag?; 3] = [none; 3]) {
  compare(script(shape, steps, seed, delays))
  if Model(shape, delays).is_blind_without([]) {
    compare(script(Shape { ..shape, blink: :off }, steps, seed, delays))
  }
}

fn as_lines(lines: [Text]) -> Text { lines.map(line => "{line}\n").join("") }

// Generated steps are seldom enough to fill several windows, so these keep the samples coming.
fn busy_steps(rounds: Size, seed: u64) -> List<Step> {
  var rng = random.new(seed), steps = List<Step>()
  for _ in 0..rounds {
    steps.push(:block(rng.below(4)))
    steps.push(:early_marker(rng.below(4), rng.below(4)))
    steps.push(:late_marker(rng.below(4), rng.below(4), rng.below(4)))
    if rng.below(20) == 0 { steps.push(:lose(rng.below(4))) }
    if rng.below(20) == 0 { steps.push(:long_block(rng.below(4))) }
    if rng.below(20) == 0 { steps.push(:status) }
    if rng.below(5) == 0 {
      steps.push(:mistake(match rng.below(8) {
        0 => :repeated_block(rng.below(4))
        1 => :ragged_block(rng.below(4), rng.below(2) == 0)
        2 => :loud_block(rng.below(4))
        3 => :unknown_condition
        4 => :second_setup
        5 => :non_finite_block(rng.below(4), rng.below(3))
        6 => :unknown_channel
        else => :blank_line
      }))
    }
  }

  steps
}

// Adds excludes and restores among the steps, so that a channel is out about a quarter of the time.
fn with_failures(steps: [Step], seed: u64) -> List<Step> {
  var rng = random.new(~seed), all = List<Step>()
  for step in steps {
    if rng.below(8) == 0 { all.push(:exclude(rng.below(4), rng.below(4), rng.below(4))) }
    if rng.below(3) == 0 { all.push(:restore(rng.below(4), rng.below(4), rng.below(4))) }
    all.push(step)
  }

  all
}

test "the server agrees with the model" (shape: Shape, steps: List<Step>, seed: u64)
    with scenarios {
  compare_on(shape, steps, seed)
}

test "they agree on a busy session of any shape" (shape: Shape, seed: u64) with scenarios {
  compare_on(shape, busy_steps(12, seed), seed)
}

test "they agree on a busy session whose electrodes fail" (shape: Shape, seed: u64) with scenarios {
  compare_on(shape, with_failures(busy_steps(12, seed), seed), seed)
}

// Generated shapes lean toward small ones, so these are drawn evenly.
fn four_channels(seed: u64) -> Shape {
  var rng = random.new(seed)
  checks: List<Checks> = [:all, :all, :all_but_blinks, :unchecked]
  limits: List<Limit> = [:given(1), :given(3), :usual, :off]
  stretches: List<Stretch> = [:short(rng.below(4)), :short(rng.below(4)), :whole, :usual]
  Shape {
    before: rng.below(4),
    after: rng.below(4),
    spare: rng.below(4),
    channels: List.filled_by(4, _ => Role {
      is_reference: rng.below(3) == 0,
      checks: checks[rng.below(4)],
      is_essential: rng.below(8) == 0,
    }),
    names_blink_channels: rng.below(2) == 0,
    names_backward: rng.below(2) == 0,
    wanted: [rng.below(4), rng.below(4), rng.below(4)],
    unit: Unit.all[rng.below(Unit.all.size)],
    flat: limits[rng.below(4)],
    stretch: stretches[rng.below(4)],
    jump: limits[rng.below(4)],
    blink: limits[rng.below(4)],
    drift: limits[rng.below(4)],
  }
}

test "they agree on four channels, with each check set, usual or off" (seed: u64) with scenarios {
  compare_on(four_channels(seed), busy_steps(12, seed), seed)
}

test "they agree on four channels whose electrodes fail" (seed: u64) with scenarios {
  compare_on(four_channels(seed), with_failures(busy_steps(12, seed), seed), seed)
}

test "they agree under any delays" (shape: Shape, steps: List<Step>, delays: [Lag?; 3], seed: u64)
    with scenarios {
  compare_on(shape, steps + busy_steps(6, seed), seed, delays)
}

test "they agree on short delays and failing electrodes" (seed: u64) with scenarios {
  var rng = random.new(seed +% 1)
  delays: [Lag?; 3] = [rng.below(7) - 3, none, rng.below(7) - 3]
  compare_on(four_channels(seed), with_failures(busy_steps(12, seed), seed), seed, delays)
}

test "they agree on a long session that has every kind of reply" with scenarios {
  shape = Shape {
    before: 1,
    after: 2,
    spare: 2,
    channels: [
      Role { is_reference: false, checks: :all },
      Role { is_reference: true, checks: :all_but_blinks },
      Role { is_reference: true, checks: :all_but_blinks },
    ],
    names_blink_channels: true,
    names_backward: false,
    wanted: [1, 1],
    unit: :finest,
    flat: :given(2),
    stretch: :short(2),
    jump: :given(3),
    blink: :given(1),
    drift: :given(0),
  }

  exchanges = script(shape, busy_steps(300, 1), 2)
  compare(exchanges)
  replies = exchanges.flat_map(exchange => exchange.replies)
  for word in ["trial", "average", "enough", "missed", "error", "status", "summary"] {
    expect replies.any(reply => reply.contains("\"type\":\"{word}\""))
  }

  for reason in ["flat", "jump", "blink", "drift", "incomplete"] {
    expect replies.any(reply => reply.contains("\"reason\":\"{reason}\""))
  }
}

test "they agree on a long session that can spare one channel of its common average"
    with scenarios {
  shape = Shape {
    ..four_channels(1),
    channels: List.filled(4, Role { is_reference: true, checks: :all }),
  }

  exchanges = script(shape, with_failures(busy_steps(200, 3), 3), 4)
  compare(exchanges)
  replies = exchanges.flat_map(exchange => exchange.replies)
  for part in [`"type":"excluded"`, `"restored"`, `"reason":"excluded"`, `"counts"`, "null"] {
    expect replies.any(reply => reply.contains(part))
  }
}
