// Whether the selected tank can reach the door, and the moves that would free it.
import ../rules/briefing { Move, Step }
import ../rules/exit { Rescue }
import ../rules/shop { Lift }
import ../rules/warnings
import ../state/foreman
import ../state/session
import ../words

pub view WayOut(id: Int) {
  is_finished = session.shop.jobs[id].stage == :finished

  match session.selected_exit {
    :outside => {}
    :clear(lift) => {
      <section class="notice is-good way-out">
        <h3>"The route to the door is clear, {lift.meters()} m"</h3>
        if is_finished { <ShipButton lift={lift}/> }
      </section>
    }
    :trapped(rescue) => {
      <section class="notice is-bad way-out">
        <h3>
          if is_finished {
            "Finished, but with no route to the door"
          } else {
            "No route to the door"
          }
        </h3>
        <Moves id={id} rescue={rescue}/>
      </section>
    }
    :stuck => {
      <section class="notice is-bad way-out">
        <h3>"No route to the door"</h3>
        <p>"No moves were found that free it. Try shifting the tanks around it by hand."</p>
      </section>
    }
  }
}

// A tank that leaves shuts nobody in, so there's no warning to draw.
view ShipButton(lift: Lift) {
  <button class="primary" on.click={foreman.place(Step { lift, warning: warnings.nobody })}>
    "Ship it"
  </button>
}

view Moves(id: Int, rescue: Rescue) {
  <p>"To free {words.tag(id)}:"</p>
  <ol>
    for i, move in rescue.moves key i { <ListedMove move={move}/> }
  </ol>
  <button class="primary" on.click={foreman.make_moves(rescue.moves)}>
    if rescue.moves.size == 1 { "Make this move" } else { "Make these {rescue.moves.size} moves" }
  </button>
}

view ListedMove(move: Move) {
  step = move.step

  <li>
    <span>{words.lift(step.lift, session.shop.jobs[step.lift.id])}</span>
    for line in words.warning_lines(step.warning) { <p class="warning">{line}</p> }
    for line in words.upset_lines(move.upset, step.lift.id) { <p class="upset">{line}</p> }
  </li>
}
