// One tank, drawn round the middle of its base.
import ../rules/job { Job }
import ./camera

// The gradients that the tanks are filled with, which the picture has to draw once.
pub view Steels() {
  <defs>
    <Steel
      id="mill-steel"
      shades={["#454e58", "#8e99a4", "#a7b1ba", "#6d7781", "#565f69", "#373e46"]}
    />
    <Steel
      id="mirror-steel"
      shades={["#6f8496", "#e4eef5", "#ffffff", "#8fa5b7", "#dbe7f0", "#566a7c"]}
    />
  </defs>
}

view Steel(id: Literal, shades: [Literal]) {
  <linearGradient id={id}>
    for i, shade in shades key i {
      <stop offset={F64(i) / F64(shades.size - 1)} stop-color={shade}/>
    }
  </linearGradient>
}

// A tank's circle as the camera sees it.
type Ring { rx: F64, ry: F64 }

fn Ring.new(diameter: Int) -> Ring {
  radius = F64(diameter) / 2.0 - 0.08
  Ring { rx: radius * camera.across, ry: radius * camera.away }
}

// The near half of the circle, at this many meters up.
fn Ring.seam(self, altitude: F64) -> Text {
  "M{-@rx} {-altitude * camera.up}a{@rx} {@ry} 0 0 0 {2.0 * @rx} 0"
}

// The near half of the shell, from the floor up.
fn Ring.wall(self, height: F64) -> Text { "{@seam(height)}V0A{@rx} {@ry} 0 0 1 {-@rx} 0z" }

pub view Vessel(job: Job, has_crew: Bool = false) {
  ring = Ring(job.order.diameter)
  height = F64(job.height())

  <g class="vessel" class.polished={job.stage is :water_test | :finished}>
    if job.height() == 1 {
      <Plates/>
    } else {
      <path class="shell" d={ring.wall(height)}/>
      if job.stage == :water_test and job.hours_done > 0 {
        <path
          class="water"
          d={ring.wall(height * F64(job.hours_done) / F64(job.order.hours_for(job.stage)))}
        />
      }
      for course in 1..job.height() { <path class="seam" d={ring.seam(F64(course))}/> }
      if job.weld == :porous or job.stage == :repair { <path class="bad-seam" d={ring.seam(2.0)}/> }
      <g transform="translate(0 {-height * camera.up})">
        <Top ring={ring} is_open={job.stage is :rolling | :welding}/>
      </g>
      if has_crew { <Work job={job} ring={ring}/> }
    }
  </g>
}

view Plates() {
  for layer in 0..4 {
    <path class="shell" transform="translate(0 {-4 * layer})" d="M-31 -25l72 8l-9 38l-72 -8z"/>
  }
}

view Top(ring: Ring, is_open: Bool) {
  if is_open {
    <ellipse class="mouth" rx={ring.rx} ry={ring.ry}/>
  } else {
    <path class="shell" d="{ring.seam(0.0)}A{ring.rx} {ring.ry + 5.0} 0 0 0 {-ring.rx} 0z"/>
    <ellipse class="crown" cy="-6" rx={ring.rx * 0.72} ry={ring.ry * 0.72}/>
  }
}

// What a crew can be seen doing.
view Work(job: Job, ring: Ring) {
  height = F64(job.height())

  match job.stage {
    :rolling => <path class="turning" d={ring.seam(height / 2.0)}/>
    :welding => <Sparks y={ring.ry - (height - 1.0) * camera.up}/>
    :repair => <Sparks y={ring.ry - 2.0 * camera.up}/>
    :inspection | :polishing => <path
      class="sweep tone-{job.stage.name}"
      style.--rise="{(0.6 - height) * camera.up}px"
      d={ring.seam(0.3)}
    />
    else => {}
  }
}

view Sparks(y: F64) {
  <g transform="translate(8 {y})">
    <g class="sparks">
      <circle r="13" opacity="0.3"/>
      <circle r="4"/>
      <path d="M-5 -4l-9 -7M5 -3l11 -5M-4 5l-8 13M2 6l3 17M6 3l12 10"/>
    </g>
  </g>
}
