// Routes and landing places, marked on the floor.
import ../rules/exit { Exit }
import ../rules/geometry { Spot }
import ../rules/placement { Placement }
import ../rules/shop { Lift }
import ../state/placing
import ../state/session
import ./building { Area }
import ./camera
import ./flight

pub view ExitMarks(exit: Exit) {
  match exit {
    :clear(lift) => <Route class="is-good" lift={lift}/>
    :trapped(rescue) => {
      <Route class="is-bad" lift={rescue.way_out}/>
      for i, move in rescue.moves key i { <NumberedMove number={i + 1} lift={move.step.lift}/> }
    }
    :outside | :stuck => {}
  }
}

// The floor that the selected tank could be set down on, and the bay that it needs.
pub view Options() {
  job = session.shop.jobs[session.selected]
  side = job.order.diameter
  squares = placement.landings(session.shop, session.selected)
    .map(spot => "M{spot.x} {spot.y}h{side}v{side}h-{side}z")

  <path class="within-reach" d={squares.join("")}/>
  if job.stage.bay is some(bay) { <Area class="needed tone-{bay.name}" patch={bay.patch}/> }
}

pub view PlacementMarks(spot: Spot) {
  <g class={placing.tone}>
    if placing.verdict is some(:allowed(Placement { lift, .. })) { <Route lift={lift}/> }
    <Area class="landing" patch={spot.square(session.shop.jobs[session.selected].order.diameter)}/>
  </g>
}

view NumberedMove(number: Int, lift: Lift) {
  landing = lift.end().square(session.shop.jobs[lift.id].order.diameter)
  middle = camera.center(landing)

  <g class="is-warning">
    <Route lift={lift}/>
    <Area class="landing" patch={landing}/>
    <circle cx={middle.x} cy={middle.y} r="0.6"/>
    <text x={middle.x} y={middle.y + 0.32}>"{number}"</text>
  </g>
}

// The lane is as wide as the tank, so it shows the floor that the lift passes over.
view Route(lift: Lift, ...g) {
  job = session.shop.jobs[lift.id]
  points = flight.waypoints(job, lift).map(point => "{point.x},{point.y}").join(" ")

  <g ...>
    <polyline class="lane" points={points} stroke-width={job.order.diameter}/>
    <polyline class="route" points={points}/>
  </g>
}
