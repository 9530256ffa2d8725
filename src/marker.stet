// A marker, and the window of samples that it asks for.
import ./plan { Plan }
import ./recording { SampleNumber, WindowStart }

// `sample` is as the recorder sent it, and `condition` is a position in the plan's conditions.
pub data Marker { sample: SampleNumber, condition: Size }

// A marker's window is the samples from `start` up to `end`.
pub spec fn Marker.start(self, plan: Plan) -> Int {
  @sample + (plan.conditions.get(@condition)?.delay else 0) - plan.before
}

pub spec fn Marker.end(self, plan: Plan) -> Int { @start(plan) + plan.before + plan.after }

pub data Bounds { start: WindowStart, end: Int }

pub fn Marker.window(self, plan: Plan) -> Bounds {
  proved require @condition < plan.conditions.size
  claim result.start == @start(plan) and result.end == @end(plan)

  sound = @sample + plan.conditions[@condition].delay
  Bounds { start: sound - plan.before, end: sound + plan.after }
}
