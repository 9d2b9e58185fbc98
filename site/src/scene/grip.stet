// Dragging a tank across the picture.
import browser
import page
import extra/sortable/dragging
import widgets/toasts
import ../rules/geometry { Spot }
import ../rules/hall
import ../state/crane
import ../state/placing
import ../state/session
import ../words
import ./camera { Pixel, Point }
import ./figures { Pose }

pub live drag = dragging.drag<Int>(
  on.lift: pick_up(value),
  on.follow: follow(),
  on.drop: let_go(),
  on.cancel: placing.cancel(),
)

// A tank is usually held by its side or its top, so it moves as far as the pointer has, and doesn't
// jump to it.
var grabbed_at = Point { x: 0.0, y: 0.0 }

// Where the tank was drawn when it was pressed.
var grabbed_pose = Pose { at: Point { x: 0.0, y: 0.0 } }

pub fn press(id: Int, drawn: Pose, event: PointerEvent) {
  // Otherwise the picture would be panned as well.
  event.stop_propagation()
  if not @drag.begin(id, event.handle, on_handle: true) { return }
  @grabbed_at = floor_under(event.client_x, event.client_y)
  @grabbed_pose = drawn
  session.select(id)
}

fn floor_under(client_x: F64, client_y: F64) -> Point {
  picture = page.rect("#hall") else panic("the picture is always drawn")
  scale = camera.width / picture.width
  Pixel { x: (client_x - picture.x) * scale, y: (client_y - picture.y) * scale }.point()
}

fn pick_up(id: Int) {
  // Undo may have taken a new order away since it was pressed.
  if id >= session.shop.jobs.size { return }
  resting = figures.resting_pose(id, session.shop) else return

  // The picture may be behind the shop, or the shop have changed since the press.
  if resting != @grabbed_pose {
    crane.skip_to_end()
    toasts.show(
      "{words.tag(id)} has moved, so it wasn't dragged. Take it from where it is now.",
      kind: :warning,
    )
    return
  }

  placing.begin(id)
  follow()
}

fn follow() {
  // Something else may have ended the placement while the pointer was down.
  if session.aim is none { return }
  job = session.shop.jobs[session.selected]
  pointer = floor_under(@drag.pointer.x, @drag.pointer.y)
  session.aim_at(Spot {
    x: snap(@grabbed_pose.at.x + pointer.x - @grabbed_at.x, job.order.diameter, hall.width),
    y: snap(@grabbed_pose.at.y + pointer.y - @grabbed_at.y, job.order.diameter, hall.depth),
  })
}

// Where a tank's edge goes along one axis. While its middle is in the hall, it stops at the walls.
fn snap(middle: F64, diameter: Int, hall_length: Int) -> Int {
  edge = (middle - F64(diameter) / 2.0).round().to_int_clamped(-50, 50)
  if -1.0 <= middle <= F64(hall_length) + 1.0 {
    edge.clamp(0, hall_length - diameter)
  } else {
    edge
  }
}

// A zoomed picture goes on past its frame, and a scrolled one under the top bar.
fn is_over_the_picture() -> Bool {
  document.element_from_point(@drag.pointer.x, @drag.pointer.y)?.closest("#hall") is not none
}

fn let_go() {
  match placing.verdict else return {
    :allowed(_) if not is_over_the_picture() => {
      toasts.show("That drop was outside the picture, so nothing was moved.", kind: :warning)
      placing.cancel()
    }
    :allowed(_) => placing.confirm_if_harmless()
    :refused(:already_there) => placing.cancel()
    :refused(refusal) => {
      toasts.show(
        words.refusal(refusal, session.selected, session.shop.jobs[session.selected]),
        kind: :warning,
      )
      placing.cancel()
    }
  }
}
