import ./steps { courier_read, courier_write }
import ./task { Read }

fn site() -> Site { Site { file: 0, line: 1, function: "dispatch" } }

// Begins with step 1, a read of the courier, and returns its value.
fn read_courier(edit trace: Trace) -> ValueId {
  step = trace.add(:read(Read { ..courier_read(), is_checked: false }), site())
  trace.value(trace.objects.fresh(:shared), read: step)
}

test "a check guards the steps in its branch, and not those after the join" {
  var trace = Trace(site())
  otherwise = trace.split(read_courier(edit trace))
  trace.add(:pause([]), site())
  inside = trace.add(:call([]), site())
  trace.join(otherwise)
  after = trace.add(:call([]), site())

  steps = trace.finish()
  expect steps[1].event == :read(courier_read()) and steps[1].next == [2]
  expect steps[2].event == :junction and steps[2].next == [3, after]
  expect steps[inside].guards == [1] and steps[after].guards == []
}

test "a flag that's set in a branch carries the fact, unless the branch claims the parcel" {
  is_claimed = each(false, true)
  var trace = Trace(site())
  trace.flow.variables[0] = trace.value(trace.objects.constant("False"))
  otherwise = trace.split(read_courier(edit trace))
  trace.flow.variables[0] = trace.value(trace.objects.constant("True"))
  if is_claimed { trace.add(:write(courier_write()), site()) }
  trace.join(otherwise)
  expect trace.reads_behind([trace.flow.variables[0]]).is_empty() == is_claimed
}
