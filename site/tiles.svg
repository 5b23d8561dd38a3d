<svg xmlns="http://www.w3.org/2000/svg" width="96" height="80">
  <path d="M0 1h96M0 41h96M1 0v40M49 40v40" stroke="#0b2723" stroke-width="2" opacity=".7"/>
  <path d="M3 3h91M51 43h45M0 43h46" stroke="#fff" stroke-width="2" opacity=".05"/>
</svg>
