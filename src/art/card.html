<defs>
  <g id="card-corner" fill="none" stroke="#e6e6e6" stroke-width="2">
    <path d="M70 150Q70 70 150 70M70 150c0 22 30 22 30 4c0-12-15-12-15-3M150 70c22 0 22 30 4 30c-12 0-12-15-3-15"/>
    <path d="M96 96q30 4 38 38q-34-8-38-38Z" fill="#e6e6e6"/>
  </g>
  <g id="card-frame">
    <rect x="-10" y="-10" width="980" height="740" fill="#0c0c0c"/>
    <rect x="44" y="44" width="872" height="632" rx="14" fill="none" stroke="#e6e6e6" stroke-width="4"/>
    <rect x="54" y="54" width="852" height="612" rx="8" fill="none" stroke="#e6e6e6"/>
    <use href="#card-corner"/>
    <use href="#card-corner" transform="matrix(-1 0 0 1 960 0)"/>
    <use href="#card-corner" transform="matrix(1 0 0 -1 0 720)"/>
    <use href="#card-corner" transform="matrix(-1 0 0 -1 960 720)"/>
    <path d="M340 612H456M504 612H620" stroke="#e6e6e6"/>
    <path d="M480 603l12 9-12 9-12-9Z" fill="#e6e6e6"/>
  </g>
</defs>
