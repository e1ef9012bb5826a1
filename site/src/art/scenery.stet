// Flower Fruit Mountain, and the top of the crag where the troop meets.
import ../seating { Shape }

pub view Landscape() {
  <svg
    class="landscape"
    viewBox="0 0 1600 1000"
    preserveAspectRatio="xMidYMid slice"
    aria-hidden="true"
  >
    <defs>
      <Fade id="sky" from="#f9cfa0" to="#fdf3d8"/>
      <Fade id="far-peaks" from="#b7b9b4" to="#f6edd5"/>
      <Fade id="middle-peaks" from="#6f9f9b" to="#e3ead3"/>
      <Fade id="near-peaks" from="#2f6b6a" to="#b9d6c6"/>
    </defs>
    <rect width="1600" height="1000" fill="url(#sky)"/>
    <circle cx="985" cy="190" r="92" fill="#ee7d55" opacity="0.8"/>
    <path
      fill="url(#far-peaks)"
      d="M0 430q50-190 110-170t70 110q40-210 110-200t80 190q50-90 100-60t60 70q60-170 130-150t80 150q60-110 120-90t60 60q60-120 120-100t70 100q40-230 120-220t90 220q50-130 120-120t160 170V800H0z"
    />
    <Cloud x={330.0} y={210.0} scale={1.1}/>
    <Cloud x={1090.0} y={265.0} scale={1.3}/>
    <path
      fill="url(#middle-peaks)"
      d="M0 560q70-60 130 0q30-260 110-250t90 270q80-120 150-60t110 90q120-130 220-60t130 20q40-250 120-240t90 230q60-150 130-130t90 130q60-220 130-200t100 160V1000H0z"
    />
    <path fill="url(#near-peaks)" d="M0 240q60-50 110-10t50 150q40 30 50 170t110 450H0z"/>
    <path fill="url(#near-peaks)" d="M1600 470q-90-70-150 10t-70 200q-70-60-130 20t-110 300h460z"/>
    <path class="waterfall" d="M62 262q22-10 44 0q14 300 26 738H52q8-438 10-738z"/>
    <path class="spray" d="M72 272 68 1000M85 266l6 734M97 272l17 728"/>
    <Cloud x={130.0} y={900.0} scale={2.2}/>
    <Cloud x={640.0} y={990.0} scale={2.8}/>
    <Cloud x={1180.0} y={910.0} scale={2.0}/>
  </svg>
}

view Fade(id: HtmlName, from: Literal, to: Literal) {
  <linearGradient id={id} x2="0" y2="1">
    <stop stop-color={from}/>
    <stop offset="0.85" stop-color={to}/>
  </linearGradient>
}

pub view Cloud(x: F64, y: F64, scale: F64) {
  <g transform="translate({x} {y}) scale({scale})">
    <g class="cloud">
      <path d="M-70 16a17 17 0 0 1 6-33a24 24 0 0 1 42-13a27 27 0 0 1 50 8a19 19 0 0 1 30 16q16 8 40 6q-18 18-50 16z"/>
      <path
        class="curl"
        d="M-44 4a11 11 0 1 1 13-13a6 6 0 0 1-10 3M6 2a14 14 0 1 1 12-17a7 7 0 0 1-12 2"
      />
    </g>
  </g>
}

// This is drawn with a radius of 100, and stretched to fit the clearing.
pub view Crag(shape: Shape) {
  live across = (shape.radius_x + 68.0) / 100.0
  live down = (shape.radius_y + 52.0) / 100.0

  <linearGradient id="rock" gradientUnits="userSpaceOnUse" x2="0" y1="95" y2="170">
    <stop stop-color="#85796f"/>
    <stop offset="1" stop-color="#85796f" stop-opacity="0"/>
  </linearGradient>
  <g transform="translate({shape.center().x} {shape.center().y + 26.0}) scale({@across} {@down})">
    <path
      d="M-100 0l1 38 4 14 1 34 7 16 2 30 6 48H78l7-44 1-30 8-22v-30l4-20 2-34z"
      fill="url(#rock)"
    />
    <path
      class="facets"
      fill="url(#rock)"
      d="M-84 40l3 50 7 18 2 72h16l-4-60 2-50zM-26 90l4 40-3 50H-4l3-46-5-44zM42 80l-3 44 3 56h14l6-58-1-52zM82 40l-4 60-6 80h6l7-44 1-30 8-22v-30z"
    />
    <Patch class="turf" shape={shape} radius={100.0} transform="translate(0 4)"/>
    <Patch class="grass" shape={shape} radius={100.0}/>
    <Patch class="earth" shape={shape} radius={74.0}/>
    <Patch class="ring" shape={shape} radius={69.0}/>
    for tuft in 0..23 {
      angle = F64(tuft) * 2.4
      distance = (81.0 + F64(tuft * 7 % 15)) * shape.bulge(angle)
      <g transform="translate({distance * angle.cos()} {distance * angle.sin()}) scale({1.0 / @across} {1.0 / @down})">
        if tuft % 3 == 0 { <Blossom/> } else { <path class="tuft" d="M0 0l-6-9M0 0v-12M0 0l6-9"/> }
      </g>
    }
  </g>
}

// A circle, or a square whose corners are about as round as the ring's.
view Patch(shape: Shape, radius: F64, ...rect) {
  live side = 2.0 * radius

  <rect x={-radius} y={-radius} width={@side} height={@side} rx={@side / shape.squareness} .../>
}

view Blossom() {
  for petal in 0..5 {
    <circle class="petal" cy="-4.5" r="3.6" transform="rotate({petal * 72})"/>
  }
  <circle r="2.4" fill="#f3b632"/>
}
