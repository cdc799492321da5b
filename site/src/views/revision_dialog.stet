// Compares carrying on with a revised sequence, after a missed waxing or a shortage of dye. For a
// miss, the previews wait until she has ticked one. If she's replanning for a shortage, they don't.
import widgets/dialog
import ../art/motif { Motif }
import ../art/shape { Layer }
import ../rules/draws
import ../rules/job { Job, Miss }
import ../rules/plan { Plan }
import ../rules/rescue { Choice, Rescue }
import ../rules/stock { Shortage }
import ../state/bench { Work }
import ../state/studio
import ../state/workshop
import ../wording
import ./changed_dyes { ChangedDyes }
import ./picture { Picture, Stage, Stencil }
import ./storyboard { StepIcon }
import ./verdict { Shortfalls, Verdict }

pub view RevisionDialog(work: Work, layers: List<Layer>, is_replanning: Bool, on.close) {
  var misses = work.job.misses
  var is_step_taken = false

  // A miss is often first seen as the cloth comes out of a bath or the pot, before Done is pressed.
  live actual = if @is_step_taken { one_step_on(work.job) } else { work.job }
  live stock = if @is_step_taken and work.job.next_step() is some(step) {
    draws.stock_after(step, studio.current.stock)
  } else {
    studio.current.stock
  }

  live has_new_ticks = not Set.of(@misses).same_as(Set.of(work.job.misses))

  // It plans with the dyes that she has now, since she may have bought one for the purpose.
  live offer = if @has_new_ticks or is_replanning {
    some(rescue.offer(@actual, @misses, studio.current.shelf.dyes, @stock))
  } else {
    none
  }

  fn follow(chosen: Choice) {
    is_report = chosen.job.misses.any(miss => not work.job.misses.has(miss))
    workshop.adopt(chosen.job, news(is_report, @has_new_ticks, chosen.job.steps != work.job.steps))
    on.close()
  }

  <dialog.Dialog class="roomy" aria-labelledby="revision-title" on.close={on.close()}>
    <div class="stack">
      if is_replanning {
        <h2 id="revision-title">"Replan with what you have"</h2>
      } else {
        <h2 id="revision-title">"What didn't get waxed?"</h2>
        <Waxings work={work} layers={layers} misses={edit @misses}/>
      }
      if work.job.next_step() is some(step)
          and wording.already_taken(work.motif, step) is some(words) {
        <label class="alert">
          <input type="checkbox" checked={edit @is_step_taken}/>
          {words}
        </label>
      }
      if @offer is some(found) {
        if @has_new_ticks { <Damage shown={work.motif} found={found}/> }
        <Outcomes shown={work.motif} layers={layers} found={found}/>
        replaced = @misses.filter(miss => not found.revised.job.misses.has(miss))
        if not replaced.is_empty() {
          <p class="alert warning replaced">
            "The revised sequence replaces the steps that you've gone back past, and forgets these misses: "
            {replaced.map(miss => miss_name(work.motif, miss)).join(", ")}
          </p>
        }
      }
      if is_replanning and not work.job.possible_misses().is_empty() {
        <h3>"Was any waxing missed as well?"</h3>
        <Waxings work={work} layers={layers} misses={edit @misses}/>
      }
      <footer>
        if @offer is some(found) { <Stakes shown={work.motif} found={found}/> }
        <button class="ghost" on.click={on.close()}>"Cancel"</button>
        if @offer is some(found) {
          <button class.primary={not found.favors_revision()} on.click={follow(found.carry_on)}>
            "Carry on as before"
          </button>
          if found.has_revision() {
            <button class.primary={found.favors_revision()} on.click={follow(found.revised)}>
              "Use the revised sequence"
            </button>
          }
        }
      </footer>
    </div>
  </dialog.Dialog>
}

table news(is_report: Bool, has_new_ticks: Bool, has_new_steps: Bool) -> Str {
  true  | _     | _     => "The miss is recorded."
  false | true  | _     => "The record is corrected."
  false | false | true  => "The sequence is revised."
  false | false | false => "You're carrying on as before."
}

fn one_step_on(take current: Job) -> Job {
  current.finish_step(current.done)
  current
}

fn miss_name(shown: Motif, miss: Miss) -> Text {
  "{shown.regions[miss.region].name} in step {miss.step + 1}"
}

view Waxings(work: Work, layers: List<Layer>, edit misses: List<Miss>) {
  if not work.job.misses.is_empty() {
    <p class="muted">"Untick a recorded miss if the wax did go on at that step."</p>
  }
  <div class="waxings">
    for miss in work.job.possible_misses() key (miss.step, miss.region) {
      <label>
        <input
          type="checkbox"
          aria-label={miss_name(work.motif, miss)}
          checked={@misses.has(miss)}
          on.change={
            if checked { @misses.push(miss) } else { @misses.retain(other => other != miss) }
          }
        />
        <Stencil layers={layers} region={miss.region}/>
        <span>{work.motif.regions[miss.region].name}<small>"in step {miss.step + 1}"</small></span>
      </label>
    }
  </div>
}

view Damage(shown: Motif, found: Rescue) {
  <p class="damage" role="status">
    if found.stained.is_empty() {
      "No harm has been done so far"
      if found.has_old_stain { ", beyond what's already recorded." } else { "." }
    } else {
      "Unplanned dye has reached: {wording.region_names(shown, found.stained)}. It can't be taken out."
    }
  </p>
}

view Outcomes(shown: Motif, layers: List<Layer>, found: Rescue) {
  if not found.lost().is_empty() {
    <p class="alert warning lost">
      "Revising with what you have loses these target colors: {wording.region_names(shown, found.lost())}"
    </p>
  }
  <div class="comparison">
    <figure class="as-is">
      <Stage layers={layers} after={found.revised.preview.start} step={:dry} label="The cloth now"/>
      <figcaption><h3>"Now"</h3></figcaption>
    </figure>
    <Outcome
      class="carry-on"
      title="If you carry on"
      shown={shown}
      layers={layers}
      planned={found.carry_on.preview}
      shortages={found.shortages}
    />
    if found.has_revision() {
      <Outcome
        class="revised"
        title="If you revise"
        shown={shown}
        layers={layers}
        planned={found.revised.preview}
      />
    } else {
      <p class="muted">"No better sequence was found with the dyes that you have."</p>
    }
  </div>
  if found.has_revision() {
    <RevisedSteps shown={shown} planned={found.revised.preview}/>
  }
}

view Outcome(
  title: Str,
  shown: Motif,
  layers: List<Layer>,
  planned: Plan,
  shortages: List<Shortage> = [],
  ...figure,
) {
  <figure ...>
    <Picture layers={layers} fills={planned.finished.colors()} label="The finished cloth"/>
    <figcaption>
      <h3>{title}</h3>
      <Verdict shown={shown} planned={planned}/>
      <Shortfalls shown={shown} planned={planned}/>
      if not shortages.is_empty() {
        <p class="short">
          "{wording.shortages(shortages)} The picture assumes that you get the dye."
        </p>
      }
      <ChangedDyes steps={planned.steps}/>
    </figcaption>
  </figure>
}

// A button can be pressed while its preview is scrolled out of sight, so this goes beside them.
view Stakes(shown: Motif, found: Rescue) {
  (carrying_on, revising) = (found.carry_on.preview.flagged, found.revised.preview.flagged)

  <div class="stakes">
    if not found.shortages.is_empty() {
      <small>
        "Carrying on needs more {found.shortages.map(short => short.dye.name).join(", ")}."
      </small>
    }
    if not carrying_on.is_empty() {
      <small>"Carrying on leaves {wording.region_names(shown, carrying_on)} off target."</small>
    }
    if found.has_revision() and not revising.is_empty() {
      <small>"Revising leaves {wording.region_names(shown, revising)} off target."</small>
    }
  </div>
}

view RevisedSteps(shown: Motif, planned: Plan) {
  <h3>"The revised sequence: {wording.workload(planned)}"</h3>
  <ol class="revised-steps">
    for at, step in planned.steps key at {
      <li>
        <StepIcon step={step}/>
        match step {
          :wax(regions) => "Wax {wording.region_names(shown, regions)}"
          :dip(bath) => "{wording.mix_name([bath])}"
          else => "{wording.step_title(planned.steps, at)}"
        }
      </li>
    }
  </ol>

  taken = wording.dye_taken(planned.steps)

  if not taken.is_empty() {
    <p class="muted dye-taken">"It takes {taken.join(", ")}."</p>
  }
}
