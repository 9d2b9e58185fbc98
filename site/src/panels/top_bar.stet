// The name of the works, its clock, and the controls that aren't about one tank.
import icons { Icon }
import widgets/dialog
import ../rules/calendar
import ../state/clock
import ../state/history
import ../state/session
import ../state/settings { Speed }

fn start_over() {
  clock.stop()
  if await dialog.confirm(
    "Go back to the first Monday?",
    detail: "This can't be undone.",
    accept: "Go back",
    is_destructive: true,
  ) {
    history.start_over()
  }
}

pub view TopBar() {
  hour = session.shop.hour

  <header>
    <h1><Icon name={icons.cylinder}/>"Tank Shop Floor"</h1>
    <p class="now">
      <strong>{calendar.moment(hour)}</strong>
      <small class="muted">"Week {calendar.week_of(hour) + 1}"</small>
    </p>
    <ClockControls/>
    <label>
      <input
        type="checkbox"
        role="switch"
        checked={settings.has_driver}
        on.change={settings.set_driver(checked)}
      />
      "Crane driver"
    </label>
    <div class="row tools">
      <button
        class="ghost icon"
        aria-label="Undo"
        data-tip="Go back to before your last decision"
        disabled={not history.can_undo}
        on.click={history.undo_decision()}
      >
        <Icon name={icons.undo_2}/>
      </button>
      <button
        class="ghost icon"
        aria-label="Redo"
        data-tip="Redo"
        disabled={not history.can_redo}
        on.click={history.redo_decision()}
      >
        <Icon name={icons.redo_2}/>
      </button>
      <button class="ghost" on.click={await start_over()}>"Start over"</button>
    </div>
  </header>
}

view ClockControls() {
  <div class="row">
    <button class="primary run" disabled={session.shop.is_done()} on.click={clock.toggle()}>
      if clock.is_running {
        <Icon name={icons.pause}/>"Pause"
      } else {
        <Icon name={icons.play}/>"Run"
      }
    </button>
    <button disabled={session.shop.is_done()} on.click={clock.step()}>"+1 hour"</button>
    <div class="segmented" role="group" aria-label="Speed">
      for speed in Speed.all {
        <button aria-pressed={speed == settings.speed} on.click={settings.set_speed(speed)}>
          {speed.label}
        </button>
      }
    </div>
  </div>
}
