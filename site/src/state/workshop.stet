// The cloth on the bench as the screens show it, and the ways to move through its steps.
import widgets/toasts
import ../rules/job { Job }
import ./bench { Work }
import ./studio

// Names are looked up as the cloth is read, so a rename and its Undo save nothing on the bench.
live known_dyes = studio.current.shelf.known_dyes()

pub live work = if bench.saved_work is some(saved) {
  some(Work { ..saved, job: saved.job.with_names_of(@known_dyes) })
} else {
  none
}

// The dye of each of the cloth's baths, done or not. It's what the shelf takes as `on_bench`.
pub live dyes = (@work?.job.steps else []).filter_map(step => if step is :dip(bath) {
  some(bath.dye)
} else {
  none
})

pub fn finish_step(at: Int) { change_job(current => current.finish_step(at)) }

pub fn go_back() { change_job(current => current.go_back()) }

// bench.stet says why there are two saves, and why they're in this order.
fn change_job(make_change: pure fn(edit Job)) {
  stock = studio.current.stock
  bench.change_job(stock, make_change)
  if not bench.has_failed { studio.save_jars() }
}

// Takes up a revised job. Undo is only for a slip of the hand, so it's refused once the job has
// moved on.
pub action adopt(revised: Job, news: Text) {
  overlap if running

  before = @work?.job else return
  change_job(current => current = copy revised)
  if not await toasts.show_with_button(news, "Take it back") { return }

  if @work?.job == revised.with_names_of(@known_dyes) {
    change_job(current => current = copy before)
  } else {
    toasts.show("The cloth has moved on since then, so use “I missed a region” to correct it.")
  }
}
