import ./numbering { end_of, start_of }
import ../tests/samples { pouring }

const hold = 0
const pour = 1

test "a pour has to start and end while the valve is held" {
  task = Task.new(pouring(8))
  var situation = Situation.new(task)
  expect not situation.allows(task, start_of(pour)) and not situation.allows(task, end_of(hold))

  situation.apply(task, start_of(hold))
  expect situation.allows(task, start_of(pour)) and not situation.allows(task, start_of(hold))

  situation.apply(task, start_of(pour))
  expect situation.allows(task, end_of(pour)) and not situation.allows(task, end_of(hold))

  situation.apply(task, end_of(pour))
  expect situation.allows(task, end_of(hold)) and not situation.is_goal(task)

  situation.apply(task, end_of(hold))
  expect situation.is_goal(task)
}
