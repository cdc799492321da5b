import ./samples { blue, dip, white, yellow }

const goal = Goal { targets: [white, yellow.color, blue.color], tolerance: :close }
const steps: List<Step> = [dip(yellow), :dry]

fn started() -> Job {
  Job.start(goal, white, steps, [0, 2]) else panic("it was refused")
}

test "a job doesn't start until every miss is accepted" {
  expect Job.start(goal, white, steps, []) is none
  expect Job.start(goal, white, steps, [0, 1]) is none
  expect started().next_step() == dip(yellow)
}

test "a step that's finished twice counts once, and a job stops at both its ends" {
  var job = started()
  job.go_back()
  job.finish_step(0)
  job.finish_step(0)
  expect job.done == 1 and job.is_under_way()
  job.finish_step(1)
  job.finish_step(2)
  expect job.done == 2 and job.next_step() is none and not job.is_under_way()
}

test "a saved job reads back, unless its warnings have been tampered with" {
  saved = json.encode(started())
  expect json.try_decode<Job>(saved) == started()
  expect json.try_decode<Job>(saved.replace("[0,2]", "[0]")) is none
}

// Every region is accepted here, so only the steps can be at fault.
fn reads_and_starts(tried: List<Step>) -> (Bool, Bool) {
  saved = json.encode(started()).replace("[0,2]", "[0,1,2]")
  read = json.try_decode<Job>(saved.replace(json.encode(steps), json.encode(tried)))
  (read is not none, Job.start(goal, white, tried, [0, 1, 2]) is not none)
}

test "steps that can't be followed to a finished cloth are neither read nor started" {
  expect reads_and_starts([:wax([2]), dip(blue), :dry, :boil_out, :dry]) == (true, true)

  // A waxing that was missed altogether stays in a job, with the boil-out that was meant for it.
  expect reads_and_starts([:wax([]), dip(blue), :dry, :boil_out, :dry]) == (true, true)

  expect reads_and_starts([dip(blue), dip(yellow), :dry]) == (false, false)
  expect reads_and_starts([dip(blue), :wax([2]), :dry, :boil_out, :dry]) == (false, false)
  expect reads_and_starts([:wax([2]), :boil_out, dip(blue), :dry]) == (false, false)
  expect reads_and_starts([:wax([2]), dip(blue), :dry]) == (false, false)
  expect reads_and_starts([:wax([2]), dip(blue), :dry, :boil_out]) == (false, false)
  expect reads_and_starts([:wax([3]), dip(blue), :dry, :boil_out, :dry]) == (false, false)
  expect reads_and_starts([:wax([-1]), dip(blue), :dry, :boil_out, :dry]) == (false, false)
}

test "a revised job that was saved before steps were tested still reads" {
  saved = `{"goal":{"targets":["#ffffff","#ffcc33","#337a29"],"tolerance":"strict"},`
    + `"cloth_color":"#ffffff","steps":[{"wax":[]},`
    + `{"dip":{"dye":{"name":"Yellow","color":"#ffcc33"},"strength":4}},"dry",{"wax":[0,1]},`
    + `{"dip":{"dye":{"name":"Blue","color":"#3399cc"},"strength":4}},"dry","boil_out","dry"],`
    + `"done":2,"accepted":[0]}`
  expect json.try_decode<Job>(saved).map(job => json.encode(job)) == saved
}

test "a saved miss has to be a region that its waxing lacks" {
  waxed: List<Step> = [:wax([2]), dip(blue), :dry, :boil_out, :dry]
  saved = json.encode(Job.start(goal, white, waxed, [0, 1, 2]) else panic("it was refused"))
  for (step, region) in [(0, 1), (0, 2), (0, 3), (0, -1), (1, 1), (5, 1), (-1, 1)] {
    miss = json.fill(`{"step":?,"region":?}`, step, region)
    read = json.try_decode<Job>(saved.replace(`"done"`, `"misses":[` + miss + `],"done"`))
    expect (read is not none) == ((step, region) == (0, 1))
  }
}
