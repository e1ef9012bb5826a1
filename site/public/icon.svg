<svg xmlns="http://www.w3.org/2000/svg" viewBox="-44 -44 88 88">
  <g fill="#a9622c"><circle cx="-32" r="12"/><circle cx="32" r="12"/><circle r="33"/></g>
  <g fill="#fbe0bd"><circle cx="-11" cy="-4" r="15"/><circle cx="11" cy="-4" r="15"/><ellipse cy="12" rx="23" ry="16"/></g>
  <g fill="#33201a"><circle cx="-11" cy="-3" r="4.5"/><circle cx="11" cy="-3" r="4.5"/></g>
  <path d="M-9 14q9 9 18 0" fill="none" stroke="#33201a" stroke-width="3" stroke-linecap="round"/>
</svg>
