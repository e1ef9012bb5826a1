// A peach of immortality, or the outline of one that's still to be won.

pub view Peach(is_won: Bool, ...svg) {
  <svg class="peach" class.won={is_won} viewBox="-16 -17 32 32" aria-hidden="true" ...>
    <path class="fruit" d="M2-15q1 3 4 4.5a13 12 0 1 1-11 0Q0-12 2-15z"/>
    <path class="blush" d="M2-15q1 3 4 4.5a13 12 0 0 1-1 22Q10-2 2-15z"/>
    <path class="leaves" d="M0 12Q-7 5-15 10-8 17 0 12q8 5 15-2Q7 5 0 12z"/>
  </svg>
}
