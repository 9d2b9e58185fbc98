// The parts of the picture that never change: the floor, the far walls and the fixtures.
import ../rules/geometry { Block, Patch }
import ../rules/hall { Bay }
import ./camera { Point, corner }

pub view Building() {
  <g transform={camera.on_floor}>
    <rect class="yard" x={hall.width} y="-1" width="8.8" height={hall.depth + 1} rx="0.3"/>
    <Area class="concrete" patch={hall.area}/>
    for bay in Bay.all { <BayPaint bay={bay}/> }
    <path class="grid" d={grid_lines()}/>
    <AislePaint/>
  </g>
  <g class="wall west" transform={camera.on_west_wall}><Wall length={hall.depth}/></g>
  <g class="wall" transform={camera.on_north_wall}>
    <Wall length={hall.width}/>
    <rect class="runway" y="-10.2" width={hall.width} height="0.45"/>
    <text class="works-name" x="15" y="-8.3">"Officine Brentella · Serbatoi Inox"</text>
  </g>
}

// A rectangle in meters, for use under `camera.on_floor`.
pub view Area(patch: Patch, ...rect) {
  <rect x={patch.x} y={patch.y} width={patch.width} height={patch.depth} .../>
}

fn grid_lines() -> Text {
  var path = ""
  for x in 1..hall.width { path.add("M{x} 0V{hall.depth}") }
  for y in 1..hall.depth { path.add("M0 {y}H{hall.width}") }

  path
}

view BayPaint(bay: Bay) {
  middle = camera.center(bay.patch).x

  // The near bays have their names outside the hall, where no tank can stand on them.
  front = F64(bay.patch.y + bay.patch.depth + if bay.patch.y == 0 { 0 } else { 2 })

  <g class="bay tone-{bay.name}">
    <Area class="paint" patch={bay.patch}/>
    <text class="sign" x={middle} y={front - 1.0}>{bay.sign}</text>
    <text class="translation" x={middle} y={front - 0.28}>{bay.label}</text>
  </g>
}

view AislePaint() {
  (north, south) = (hall.aisle.y, hall.aisle.y + hall.aisle.depth)

  <path class="aisle-line" d="M0 {north}H{hall.width}M0 {south}H{hall.width}"/>
  for x in [5, 12, 19] {
    <path class="arrow" d="M{x} 7.7l0.9 0.8l-0.9 0.8m1 -1.6l0.9 0.8l-0.9 0.8"/>
  }
  <path class="sill" d="M0 {hall.depth}H{hall.width}V{south}M{hall.width} {north}V0"/>
  <path class="threshold" d="M{hall.width} {north}V{south}"/>
  <text class="sign door" x="31.5" y="11.8">"Door"</text>
}

view Wall(length: Int) {
  <rect class="brick" y={-hall.hook_height} width={length} height={hall.hook_height}/>
  <rect class="dado" y="-1.6" width={length} height="1.6"/>
  for x in 0..length - 2 by 3 {
    <path
      class="window"
      transform="translate({x} 0)"
      d="M0.7 -3v-3.2a0.8 1.1 0 0 1 1.6 0v3.2zm0.8 0v-4.3m-0.8 1.2h1.6m-1.6 1.5h1.6"
    />
  }
}

// A box, by its northwest and southeast corners. The eye sees its top, south and east faces.
pub view Cuboid(from: Point, to: Point, top: F64, bottom: F64 = 0.0, ...g) {
  (near_top, near_bottom) = (corner(to.x, to.y, top), corner(to.x, to.y, bottom))
  (left_top, right_top) = (corner(from.x, to.y, top), corner(to.x, from.y, top))

  <g ...>
    <polygon
      class="face south"
      points="{left_top} {near_top} {near_bottom} {corner(from.x, to.y, bottom)}"
    />
    <polygon
      class="face east"
      points="{right_top} {near_top} {near_bottom} {corner(to.x, from.y, bottom)}"
    />
    <polygon class="face" points="{left_top} {near_top} {right_top} {corner(from.x, from.y, top)}"/>
  </g>
}

// A long partition is partly in front of a tank and partly behind it, so it's drawn in slices.
pub const fixture_pieces: List<Block> = hall.partitions.flat_map(slices) + [hall.rolls, hall.office]

fn slices(block: Block) -> List<Block> {
  block.patch.spots_for(1).map(spot => Block { patch: spot.square(1), height: block.height })
}

pub view Fixture(block: Block) {
  from = Point { x: F64(block.patch.x), y: F64(block.patch.y) }
  to = Point { x: from.x + F64(block.patch.width), y: from.y + F64(block.patch.depth) }

  if block == hall.rolls {
    <Rolls from={from} to={to} top={F64(block.height)}/>
  } else if block == hall.office {
    <Office from={from} to={to} top={F64(block.height)}/>
  } else {
    <Cuboid class="partition" from={from} to={to} top={F64(block.height)}/>
  }
}

view Rolls(from: Point, to: Point, top: F64) {
  <Cuboid class="machine" from={from} to={Point { ..to, y: from.y + 0.8 }} top={top}/>
  for i, (x, altitude) in [(0.5, 0.8), (1.5, 0.8), (1.0, 1.5)] key i {
    <polyline
      class="roller"
      points="{corner(from.x + x, from.y + 0.8, altitude)} {corner(from.x + x, to.y - 0.5, altitude)}"
    />
  }
  <Cuboid class="machine" from={Point { ..from, y: to.y - 0.8 }} to={to} top={top}/>
}

view Office(from: Point, to: Point, top: F64) {
  <Cuboid class="office" from={from} to={to} top={top}/>
  for pane in 0..3 {
    x = from.x + 0.4 + 1.15 * F64(pane)
    <Cuboid
      class="lit-window"
      from={Point { ..to, x }}
      to={Point { ..to, x: x + 0.9 }}
      bottom={1.1}
      top={2.4}
    />
  }
}
