<svg xmlns="http://www.w3.org/2000/svg" width="900" height="360">
  <filter id="grain" x="0" y="0" width="1" height="1">
    <feTurbulence type="fractalNoise" baseFrequency=".004 .16" numOctaves="3" stitchTiles="stitch"/>
    <feColorMatrix values="0 0 0 0 .1  0 0 0 0 .04  0 0 0 0 0  .9 0 0 0 -.25"/>
  </filter>
  <rect width="900" height="360" filter="url(#grain)"/>
  <path d="M0 90h900v90H0z" fill="#fc9" opacity=".035"/>
  <path d="M0 270h900v90H0z" opacity=".07"/>
  <path d="M0 1h900M0 90h900M0 180h900M0 270h900" stroke="#1d1008" stroke-width="1.5" opacity=".45"/>
</svg>
