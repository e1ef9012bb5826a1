// What becomes of a monkey once it's proved real, or proved a double.

// This goes behind a monkey's head. The witness's has rays.
pub view Halo(has_rays: Bool) {
  <g transform="translate(0 -18)">
    <g class="halo">
      if has_rays {
        <g class="rays">
          for ray in 0..14 {
            <path d="M-8-44 0-66 8-44z" transform="rotate({F64(ray) * 360.0 / 14.0})"/>
          }
        </g>
      }
      <circle r="48"/>
    </g>
  </g>
}

// A double bursts into smoke, and leaves the hair that it was made from.
pub view Hair() {
  <g class="hair">
    <circle class="glow" cy="14" r="34"/>
    <path
      class="strand"
      d="M-9 46C-30 22 18 22 7 2-1-12-14-6-8-18q5-8 20-6-13 1-16 8C-7-9 6-14 12 0 23 26-22 24-9 46z"
    />
    <path
      class="sparkle"
      d="M-22-6l2 6 6 2-6 2-2 6-2-6-6-2 6-2zM23 22l1.5 4.5 4.5 1.5-4.5 1.5-1.5 4.5-1.5-4.5-4.5-1.5 4.5-1.5z"
    />
  </g>
  <g class="smoke">
    for puff in 0..7 { <circle cy="-30" r="26" transform="rotate({puff * 51})"/> }
    <circle r="30"/>
  </g>
}
