// A peach of immortality, or the outline of one that's still to be won.

pub view Peach(is_won: Bool, ...svg) {
  <svg class="peach" class.won={is_won} viewBox="-16 -17 32 32" aria-hidden="true" ...>
    <path class="fruit" d="M1-15C4-10 13-8 13 2q0 10-13 10T-13 2C-13-8-3-9 1-15z"/>
    <path class="blush" d="M1-15C4-10 13-8 13 2q0 7-7 9Q7-3 1-15z"/>
    <path class="leaves" d="M0 12Q-7 5-15 10-8 17 0 12q8 5 15-2Q7 5 0 12z"/>
  </svg>
}
