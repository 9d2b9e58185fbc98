// The gantry crane and the truck.
import ../rules/hall
import ./building { Cuboid }
import ./camera { Point, corner }
import ./flight { truck_bed, truck_bed_height }

const girder_height = F64(hall.hook_height) + 0.4

// The far leg stands behind every tank, so it's drawn apart from the rest of the crane.
pub view GantryLeg(x: F64, y: F64) {
  <polygon
    class="gantry leg"
    points="{corner(x - 0.6, y, 0.0)} {corner(x, y, girder_height)} {corner(x + 0.6, y, 0.0)}"
  />
}

// `load_top` is how high the top of the load is, if there's one on the hook.
pub view Gantry(hook: Point, load_top: F64?) {
  south = F64(hall.depth)

  <g class="gantry" class.is-lifting={load_top is not none}>
    <polyline
      class="cable"
      points="{corner(hook.x, hook.y, girder_height)} {corner(hook.x, hook.y, load_top else 8.5)}"
    />
    <polyline
      class="girder"
      points="{corner(hook.x, 0.0, girder_height)} {corner(hook.x, south, girder_height)}"
    />
    <rect
      class="trolley"
      transform={hook.pixel(girder_height).translation()}
      x="-13"
      y="-9"
      width="26"
      height="18"
      rx="3"
    />
  </g>
  <GantryLeg x={hook.x} y={south}/>
}

pub view Truck(travel: F64) {
  (x, y) = (truck_bed.x + travel, truck_bed.y)

  <Cuboid
    class="trailer"
    from={Point { x: x - 2.4, y: y - 1.6 }}
    to={Point { x: x + 2.6, y: y + 1.6 }}
    bottom={0.5}
    top={truck_bed_height}
  />
  <Cuboid
    class="cab"
    from={Point { x: x + 2.7, y: y - 1.2 }}
    to={Point { x: x + 4.4, y: y + 1.5 }}
    bottom={0.4}
    top={3.0}
  />
  <Cuboid
    class="glass"
    from={Point { x: x + 3.3, y: y + 1.5 }}
    to={Point { x: x + 4.2, y: y + 1.5 }}
    bottom={1.7}
    top={2.7}
  />
  for i, axle in [-1.7, -0.9, 1.7, 3.6] key i {
    <circle
      class="wheel"
      transform={Point { x: x + axle, y: y + 1.6 }.pixel(0.3).translation()}
      r="6"
    />
  }
}
