import ../problems { OutsideEvent, Problem }
import ./numbering { end_of, start_of }
import ../tests/helpers/samples { pouring }

const hold = 0
const pour = 1

test "a pour has to start and end while the valve is held" {
  task = Task.new(pouring(8))
  var situation = Situation.new(task)
  expect not situation.allows(task, start_of(pour)) and not situation.allows(task, end_of(hold))

  situation.apply(task, start_of(hold))
  expect situation.allows(task, start_of(pour)) and not situation.allows(task, start_of(hold))

  situation.apply(task, start_of(pour))
  expect situation.allows(task, end_of(pour)) and not situation.allows(task, end_of(hold))

  situation.apply(task, end_of(pour))
  expect situation.allows(task, end_of(hold)) and not situation.is_goal(task)

  situation.apply(task, end_of(hold))
  expect situation.is_goal(task)
}

test "an outside event is only a prospect if it's the next to bring a fact that's missing" {
  outside_events: List<OutsideEvent> = [
    OutsideEvent { at: 1, adds: ["shift"] },
    OutsideEvent { at: 2, removes: ["shift"] },
    OutsideEvent { at: 3, adds: ["shift"] },
    OutsideEvent { at: 4, adds: ["shift", "truck"] },
    OutsideEvent { at: 5, adds: ["truck"] },
  ]

  task = Task.new(Problem { outside_events, goal: ["shift", "truck"] })
  var situation = Situation.new(task), ticks = List<List<Int>>()
  for id in 0..outside_events.size {
    ticks.push(situation.prospects(task).map(prospect => Int(task.first_tick_of(prospect))))
    situation.apply(task, id)
  }

  expect ticks == [[1, 4], [4], [3, 4], [4], []]
}
