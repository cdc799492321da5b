import ./samples { blue, dip, white, yellow }

const goal = Goal { targets: [white, yellow.color, blue.color], tolerance: :close }
const steps: List<Step> = [dip(yellow), :dry]

fn started() -> Job {
  Job.start(goal, white, steps, [0, 2]) else panic("it was refused")
}

test "a job doesn't start until every miss is accepted" {
  expect Job.start(goal, white, steps, []) is none
  expect Job.start(goal, white, steps, [0, 1]) is none
  expect started().next_step() == dip(yellow)
}

test "a step that's finished twice counts once, and a job stops at both its ends" {
  var job = started()
  job.go_back()
  job.finish_step(0)
  job.finish_step(0)
  expect job.done == 1 and job.is_under_way()
  job.finish_step(1)
  job.finish_step(2)
  expect job.done == 2 and job.next_step() is none and not job.is_under_way()
}

test "a saved job reads back, unless its warnings have been tampered with" {
  saved = json.encode(started())
  expect json.try_decode<Job>(saved) == started()
  expect json.try_decode<Job>(saved.replace("[0,2]", "[0]")) is none
}
