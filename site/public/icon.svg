<svg xmlns="http://www.w3.org/2000/svg" viewBox="-20 -20 40 40">
  <path d="M20 0 10 17H-10L-20 0-10-17H10Z" fill="#c8402f"/>
  <path d="M-14 0Q-4-11 7-2L13-6V6L7 2Q-4 11-14 0Z" fill="#fff8ea"/>
</svg>
