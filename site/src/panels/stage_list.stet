// A job's stages: those that are stamped on its card, the present one, and those to come.
import ../rules/calendar
import ../rules/job { Job, Mark }

fn describe(mark: Mark) -> Text {
  match mark {
    :done(stage) => stage.label
    :weld_failed => "Weld failed"
    :leaked => "Leaked under water"
    :test_waived => "Water test"
  }
}

pub view StageList(job: Job) {
  <ol class="stages" aria-label="Stages">
    for i, stamp in job.card key i {
      if stamp.mark == :test_waived {
        <WaivedTest/>
        continue
      }
      <li class={if stamp.mark is :done(_) { "done" } else { "failed" }}>
        <span>{describe(stamp.mark)}</span>
        <small>{calendar.date(calendar.day_of(stamp.hour))}</small>
      </li>
    }
    for stage in job.stages_left() {
      if stage == :water_test and job.has_waiver {
        <WaivedTest/>
        continue
      }
      hours = job.order.hours_for(stage)
      <li class="to-do tone-{stage.name}" aria-current={stage == job.stage}>
        <span>{stage.label}</span>
        if stage == job.stage {
          <progress aria-label={stage.label} max={hours} value={job.hours_done}></progress>
          <small>"{job.hours_done} of {hours} h"</small>
        } else {
          <small>"{hours} h"</small>
        }
      </li>
    }
  </ol>
}

view WaivedTest() {
  <li class="waived"><span>{describe(:test_waived)}</span><small>"Waived"</small></li>
}
