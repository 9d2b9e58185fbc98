// The picture of the hall.
import ../rules/geometry { Spot }
import ../state/crane
import ../state/placing
import ../state/session
import ../words
import ./building { Area, Building, Fixture }
import ./camera
import ./chalk { ExitMarks, Options, PlacementMarks }
import ./figures { Pose }
import ./grip
import ./machines { Gantry, GantryLeg, Truck }
import ./vessel { Steels, Vessel }

live unstacked = figures.unstacked(session.shop)

live resting_poses = session.shop.floor()
  .ids()
  .map(id => if @unstacked.has(id) { none } else { figures.resting_pose(id, session.shop) })

live poses = session.shop.floor().ids().map(id => pose_of(id))
live staffed = session.shop.staffed()

// A tank that's waiting for its lift to be played is still drawn where that lift begins.
fn pose_of(id: Int) -> Pose? {
  match crane.flights.find_where(flight => flight.id == id) {
    none => @resting_poses[id]
    some(0) => crane.frame?.load
    some(turn) => crane.flights[turn].frame_at(0.0).load
  }
}

live load_top = if crane.flights.first() is some(flight)
    and crane.frame is some(frame)
    and frame.hook == frame.load.at {
  some(frame.load.altitude + F64(session.shop.jobs[flight.id].height()))
} else {
  none
}

pub view Scene() {
  <svg
    id="hall"
    on.touchmove={if grip.drag.is_pressed { event.prevent_default() }}
    class.is-placing={session.aim is not none}
    viewBox="0 0 {camera.width} {camera.height}"
    role="group"
    aria-label="The shop floor"
  >
    <Steels/>
    <g aria-hidden="true"><Building/></g>
    <g transform={camera.on_floor}>
      for id, job in session.shop.jobs key id {
        if job.footprint() is some(patch) {
          <Area class="cradle" data-cradle={words.tag(id)} patch={patch}/>
        }
      }
      if session.aim is some(spot) {
        <Options/>
        <PlacementMarks spot={spot}/>
      } else if not crane.is_moving {
        <ExitMarks exit={session.selected_exit}/>
      }
    </g>
    <GantryLeg x={crane.hook.x} y={0.0}/>
    <Truck travel={crane.frame?.truck_travel else 0.0}/>
    for figure in figures.in_drawing_order(@poses) {
      match figure.subject {
        :fixture(block) => <Fixture block={block}/>
        :tank(id, pose) => <TankFigure id={id} pose={pose}/>
      }
    }
    if session.aim is some(spot) { <Ghost spot={spot}/> }
    <Gantry hook={crane.hook} load_top={@load_top}/>
    if not @unstacked.is_empty() {
      <g transform={figures.rest_of_yard.pixel().translation()}>
        <text class="more">"+{@unstacked.size} more"</text>
      </g>
    }
    // The tags go over everything, so that a tank that's hidden behind another can still be found.
    for id, found in @poses key id {
      if found is some(pose) { <Tag id={id} pose={pose}/> }
    }
  </svg>
}

view TankFigure(id: Int, pose: Pose) {
  <g
    class="tank"
    on.pointerdown={grip.press(id, pose, event)}
    data-tank={words.tag(id)}
    transform={pose.at.pixel(pose.altitude).translation()}
  >
    <Vessel job={session.shop.jobs[id]} has_crew={@staffed.has(id)}/>
  </g>
}

// The selected tank, as it would stand at the place that's being tried.
view Ghost(spot: Spot) {
  job = session.shop.jobs[session.selected]

  <g
    class="ghost-tank {placing.tone}"
    transform={camera.center(spot.square(job.order.diameter)).pixel().translation()}
  >
    <Vessel job={job}/>
  </g>
}

view Tag(id: Int, pose: Pose) {
  height = session.shop.jobs[id].height()
  top = pose.altitude + F64(height)

  <g
    class="tag"
    on.pointerdown={grip.press(id, pose, event)}
    role="button"
    tabindex="0"
    aria-label="{words.tag(id)} on the floor plan"
    on.keydown={placing.press(id, event, () => placing.enter_on_tag(id))}
    class.is-threatened={placing.threatened.has(id)}
    class.is-selected={session.selected == id}
    class.is-trapped={session.statuses[id] == :trapped}
    transform={pose.at.pixel(top + 0.3).translation()}
  >
    <rect x="-21" y="-12" width="42" height="24" rx="6"/>
    <text class="tag-name" y="5.5">{words.tag(id)}</text>
    if height > 1 { <text class="height" y="27">"{height} m"</text> }
  </g>
}
