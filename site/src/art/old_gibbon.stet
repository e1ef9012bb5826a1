// The Old Gibbon's face, with his white brows and beard.
import ./monkey { Head }

pub view OldGibbon() {
  <svg class="gibbon" viewBox="-46 -44 92 92" aria-hidden="true">
    <Head mood={:calm}/>
    <path d="M-17 19q17 9 34 0Q15 38 0 47-15 38-17 19z"/>
    <path d="M-3-12q-17-12-31 8 14-8 29-4zM3-12q17-12 31 8-14-8-29-4z"/>
  </svg>
}
