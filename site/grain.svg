<svg xmlns="http://www.w3.org/2000/svg" width="600" height="240">
  <filter id="grain" x="0" y="0" width="100%" height="100%">
    <feTurbulence type="fractalNoise" baseFrequency="0.0035 0.16" numOctaves="3" seed="7" stitchTiles="stitch"/>
    <feColorMatrix values="0 0 0 0 0.16  0 0 0 0 0.06  0 0 0 0 0.01  0.95 0 0 0 -0.38"/>
  </filter>
  <rect width="600" height="240" filter="url(#grain)"/>
</svg>
