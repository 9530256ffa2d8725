// The markers that have no answer yet. It knows when the first of their windows ends, so that a new
// sample needn't look through them all.
import ./marker { Marker }
import ./plan { Delay, Plan }

pub type Waiting {
  pub readonly markers: List<Marker> = [],  // by `sample`, and then by arrival
  first_end: Int? = none,

  // With different delays, a later marker's window may end first. The least of the plan's delays
  // says how far along the list such a marker could be, so the search for one can stop there.
  least_delay: Delay,
}
  claim is_in_order(@markers)

spec fn is_in_order(markers: [Marker]) -> Bool {
  every later in 0..markers.size {
    every earlier in 0..later { markers[earlier].sample <= markers[later].sample }
  }
}

// Whether the plan has each marker's condition, and the other two fields are right by its delays.
pub spec fn Waiting.fits(self, plan: Plan) -> Bool {
  (every marker in @markers { marker.condition < plan.conditions.size })
    and (every condition in plan.conditions { @least_delay <= condition.delay })
    and is_first_end(@first_end, @markers, plan)
}

// Whether `first` is the earliest end of the markers' windows, or is none and there are no markers.
spec fn is_first_end(first: Int?, markers: [Marker], plan: Plan) -> Bool {
  end = first else return markers.is_empty()
  markers.any(marker => marker.end(plan) == end) and markers.all(marker => marker.end(plan) >= end)
}

pub fn Waiting.new(plan: Plan) -> Waiting {
  claim result.fits(plan) and result.markers.is_empty()

  least_delay = plan.conditions.map(each => each.delay).min() else panic("there's a condition")
  Waiting { least_delay }
}

pub fn Waiting.add(edit self, marker: Marker, plan: Plan) {
  proved require @fits(plan) and marker.condition < plan.conditions.size
  claim @fits(plan)

  place = @markers.partition_point(each => each.sample <= marker.sample)
  @markers.insert(place, marker)
  end = marker.window(plan).end
  @first_end = min(@first_end else end, end)
}

// Whether any marker's window ends by `horizon`.
pub fn Waiting.has_due(self, horizon: Int) -> Bool { @first_end is some(end) and end <= horizon }

// Removes the first marker whose window ends by `horizon`.
pub fn Waiting.take_due(edit self, horizon: Int, plan: Plan) -> Marker {
  proved require @fits(plan) and @has_due(horizon)
  claim @fits(plan)

  place = @markers.find_where(each => each.window(plan).end <= horizon) else panic("one is due")
  marker = @markers.remove(place)
  @first_end = first_end_of(@markers, @least_delay, plan)
  marker
}

fn first_end_of(markers: [Marker], least_delay: Delay, plan: Plan) -> Int? {
  proved require is_in_order(markers)
  proved require every marker in markers { marker.condition < plan.conditions.size }
  proved require every condition in plan.conditions { least_delay <= condition.delay }
  claim is_first_end(result, markers, plan)

  least_reach = least_delay + plan.after  // from a marker to the end of its window
  var first = (try markers.first()).window(plan).end
  for marker in markers {
    // No later marker's window can end sooner. If the delays are all equal, this stops at once.
    if marker.sample + least_reach >= first { break }
    first = min(first, marker.window(plan).end)
  }

  first
}
