// The X-ray film of a porous weld.

const pores = [(112, 24, 3), (121, 31, 2), (128, 22, 2), (137, 28, 4), (150, 25, 2), (158, 31, 2)]

pub view Radiograph() {
  <section class="notice is-warning">
    <h3>"The X-ray shows pores"</h3>
    <svg viewBox="0 0 280 54" role="img" aria-label="A pale weld seam with a cluster of dark pores">
      <rect width="280" height="54" rx="4" fill="#16222e"/>
      for x in 12..272 by 8 {
        <ellipse cx={x} cy="27" rx="10" ry="12" fill="#cfe2f2" opacity="0.4"/>
      }
      for (x, y, radius) in pores key x { <circle cx={x} cy={y} r={radius} fill="#16222e"/> }
      <ellipse cx="135" cy="27" rx="36" ry="20" fill="none" stroke="#ff6b5e" stroke-width="2"/>
    </svg>
    <p>"This weld will leak in its water test. The sooner you fail it, the less work is wasted."</p>
  </section>
}
