<svg xmlns="http://www.w3.org/2000/svg" viewBox="0 0 1000 570">
  <!-- The parts of the attic that never change. The roof, shelves and floor are where src/geometry.stet says. -->
  <defs>
    <path id="room" d="M20 139 500 62l480 77v431H20z"/>
    <clipPath id="inside"><use href="#room"/></clipPath>
    <pattern id="boards" width="150" height="570" patternUnits="userSpaceOnUse" x="25">
      <path fill="#2a1f1c" d="M0 0h50v570H0z"/>
      <path fill="#261c1a" d="M50 0h50v570H50z"/>
      <path fill="#2d211d" d="M100 0h50v570h-50z"/>
      <path stroke="#1a1312" stroke-width="1.5" d="M0 0v570M50 0v570M100 0v570M0 344h50M50 181h50M100 428h50"/>
      <path stroke="#fff" opacity=".025" fill="none" d="M14 0q9 140 0 280t4 290M70 0q-7 170 3 300t-4 270M133 0q7 110-2 260t3 310"/>
    </pattern>
    <radialGradient id="lamplight" gradientUnits="userSpaceOnUse" cx="650" cy="140" r="520">
      <stop stop-color="#ffc67a" stop-opacity=".5"/>
      <stop offset=".14" stop-color="#f5a352" stop-opacity=".25"/>
      <stop offset=".5" stop-color="#e08a3c" stop-opacity=".1"/>
      <stop offset="1" stop-color="#e08a3c" stop-opacity="0"/>
    </radialGradient>
    <radialGradient id="corners" cy=".42" r=".72">
      <stop offset=".5" stop-color="#080a12" stop-opacity="0"/>
      <stop offset="1" stop-color="#080a12" stop-opacity=".7"/>
    </radialGradient>
    <radialGradient id="moonlight">
      <stop stop-color="#dbe6ff" stop-opacity=".45"/>
      <stop offset="1" stop-color="#dbe6ff" stop-opacity="0"/>
    </radialGradient>
    <linearGradient id="glass" x2="0" y2="1">
      <stop stop-color="#25365c"/>
      <stop offset="1" stop-color="#566a98"/>
    </linearGradient>
    <filter id="haze" y="-100%" height="300%"><feGaussianBlur stdDeviation="6"/></filter>
    <!-- The shelves are slatted, so that water falls through them. -->
    <g id="shelf">
      <path stroke="#000" opacity=".22" stroke-width="12" d="M40 14h920"/>
      <path stroke="#4a3323" stroke-width="4" d="M40 6h920"/>
      <path stroke="#8a6340" stroke-width="5" stroke-dasharray="19 6" d="M53 2.5h897"/>
      <path stroke="#4a3323" stroke-width="5" d="m40 32 26-25M960 32 934 7"/>
    </g>
  </defs>

  <circle cx="118" cy="44" r="80" fill="url(#moonlight)"/>
  <circle cx="118" cy="44" r="19" fill="#e6ecfa"/>
  <g filter="url(#haze)" fill="#46557c" opacity=".85">
    <ellipse cx="165" cy="60" rx="85" ry="11"/>
    <ellipse cx="290" cy="20" rx="90" ry="10"/>
    <ellipse cx="880" cy="34" rx="120" ry="14"/>
    <ellipse cx="700" cy="12" rx="80" ry="9"/>
  </g>
  <path fill="#3b2a2e" d="M828 52h44v60h-44z"/>
  <path fill="#4d383b" d="M823 45h54v9h-54z"/>
  <path stroke="#271c20" d="M828 66h44M828 78h44M828 90h44M850 54v12M839 66v12M861 66v12M850 78v12"/>

  <use href="#room" fill="url(#boards)"/>
  <g clip-path="url(#inside)">
    <circle cx="500" cy="136" r="40" fill="url(#glass)" stroke="#54392a" stroke-width="8"/>
    <path stroke="#c5daf7" opacity=".35" stroke-linecap="round" d="m484 112-2 12m35-14-2 13m11 21-2 11m-43-11-2 12m30-4-2 11"/>
    <path stroke="#54392a" stroke-width="4" d="M500 96v80m-40-40h80"/>

    <path fill="#3d2a1e" d="M0 535h1000v35H0z"/>
    <path stroke="#21160f" stroke-width="1.5" d="M0 535h1000M0 545h1000M0 557h1000M230 535l-5 10m395-10 3 10m-220 0-2 12m410-12 7 12M140 557l-9 13m420-13 2 13"/>

    <!-- A trunk, and a cat who has found the one dry place. -->
    <rect x="112" y="508" width="76" height="33" rx="5" fill="#34424a"/>
    <path stroke="#7d6335" stroke-width="3" d="M127 508v33m46-33v33m-23-24v8"/>
    <path stroke="#1f292f" d="M112 519h76"/>
    <g fill="#0e0c10">
      <path d="M836 542c-3-16 3-24 7-29-5-4-5-9-4-13l-1-10 8 5h8l8-5-1 10c1 4 1 9-4 13 7 7 11 16 8 29z"/>
      <path fill="none" stroke="#0e0c10" stroke-width="5" stroke-linecap="round" d="M862 539c16 2 19-8 14-16"/>
    </g>
    <path stroke="#f3c969" stroke-width="2.5" stroke-linecap="round" d="M844.5 503h1m9 0h1"/>

    <use href="#shelf" y="230"/>
    <use href="#shelf" y="310"/>
    <use href="#shelf" y="390"/>
    <use href="#shelf" y="470"/>
    <path fill="#3f2b1e" d="M20 130h22v412H20zm938 0h22v412h-22z"/>

    <use href="#room" fill="url(#corners)"/>
    <use href="#room" fill="url(#lamplight)"/>
    <path stroke="#120d0b" stroke-width="2" d="M650 80v44"/>
    <circle cx="650" cy="139" r="7" fill="#fff0c9"/>
    <path fill="#2c4640" d="M631 138q3-13 15-15v-4h8v4q12 2 15 15z"/>
  </g>

  <g fill="none">
    <path stroke="#5a3d28" stroke-width="12" d="M-10 146 500 64l510 82"/>
    <path stroke="#171d2d" stroke-width="16" d="M-10 133 500 51l510 82"/>
    <path stroke="#36425f" stroke-width="11" stroke-dasharray="23 2" d="M500 50-10 132M500 50l510 82"/>
    <path stroke="#8ea3cf" opacity=".6" stroke-width="1.5" d="M-10 125 500 43l510 82"/>
  </g>
</svg>
