// The cloth that's on the bench. It has its own copy of the motif and the steps, so the design can
// go on changing without disturbing it.
import json { Json }
import storage
import widgets/toasts
import ../art/motif { Motif }
import ../rules/job { Job }

pub data Work { motif: Motif, job: Job } where motif.regions.size == job.goal.targets.size

data Bench { work: Work? = none }
Bench is Json

// A cloth takes days, so this is kept in the area that outlasts a crash or a power cut.
live saved = storage.slot("bench", Bench {}, area: :unsent)

pub live work = @saved.value.work
pub live is_unreadable = @saved.is_unreadable

pub fn put_on_bench(next: Work) { @saved.set(Bench { work: next }) }

pub fn clear_bench() { @saved.set(Bench {}) }

pub fn finish_step(at: Int) { change_job(current => current.finish_step(at)) }

pub fn go_back() { change_job(current => current.go_back()) }

fn change_job(make_change: pure fn(edit Job)) {
  @saved.change(bench => {
    before = bench.work else return
    var changed = copy before.job
    make_change(edit changed)
    bench.work = Work { motif: before.motif, job: changed }
  })
}

// Takes up a revised job. Undo is only for a slip of the hand, so it's refused once the job has
// moved on.
pub action adopt(revised: Job) {
  overlap if running

  before = @work?.job else return
  change_job(current => current = copy revised)
  is_report = revised.misses.any(miss => not before.misses.has(miss))
  news = if is_report { "The miss is recorded." } else { "The record is corrected." }
  if not await toasts.show_with_button(news, "Take it back") { return }

  if @work?.job == revised {
    change_job(current => current = copy before)
  } else {
    toasts.show("The cloth has moved on since then, so use “I missed a region” to correct it.")
  }
}
