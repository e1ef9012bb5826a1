// The Monkey King on his cloud, with his circlet, his pheasant plumes and his staff.
import ./monkey { Head, Mood }
import ./scenery { Cloud }

pub view King(mood: Mood) {
  <svg class="king" viewBox="-80 -98 165 190" aria-hidden="true">
    <g class="plumes">
      <path d="M-4-46C-14-96-62-104-74-62-56-94-20-84-9-44z"/>
      <path d="M4-46C14-96 62-104 74-62 56-94 20-84 9-44z"/>
    </g>
    <path class="cape" d="M-20 10q-30 16-42 52 30-8 62 0t56-2Q44 24 20 10z"/>
    <g transform="rotate(12 50 20)">
      <path class="staff" d="M50-52V66"/>
      <path class="staff-ends" d="M50-54v16M50 52v16"/>
    </g>
    <ellipse class="armor" cy="36" rx="25" ry="28"/>
    <path
      class="scales"
      d="M-15 32q5 6 10 0 5 6 10 0 5 6 10 0M-20 41q5 6 10 0 5 6 10 0 5 6 10 0 5 6 10 0"
    />
    <path class="arm" d="M-21 22q-18 12-4 24M21 22q14 10 27 2"/>
    <circle class="hand" cx="49" cy="23" r="6.5"/>
    <path class="kerchief" d="M-23 7q23 11 46 0l1 9q-10 6-20 7l7 11-11-7-11 7 7-11q-10-1-20-7z"/>
    <g transform="translate(0 -18)">
      <Head mood={mood}/>
      <path class="circlet" d="M-28-16q10-6 21-4 6-1 4-7-4-3-6 1M28-16q-10-6-21-4-6-1-4-7 4-3 6 1"/>
    </g>
    <Cloud x={-2.0} y={74.0} scale={0.95}/>
  </svg>
}
