<defs>
  <linearGradient id="sky" x2="0" y2="1">
    <stop stop-color="#4a4a4a"/><stop offset="1" stop-color="#b4b4b4"/>
  </linearGradient>
  <path id="leaf" d="M0 0Q9-9 24 0Q9 9 0 0"/>
  <g id="hills">
    <path d="M0 372Q120 318 270 366T560 372T960 350V432H0Z" fill="#949494"/>
    <path d="M0 402Q200 372 430 404T960 392V432H0Z" fill="#7c7c7c"/>
  </g>
  <g id="trunk">
    <path d="M440 432Q464 420 465 380Q463 250 473 130L477 34H483L487 130Q497 250 495 380Q496 420 520 432Z" fill="#2a2a2a" stroke="#000" stroke-width="2"/>
    <path d="M474 410Q470 370 475 330M485 392Q489 340 483 300M478 270Q475 230 480 190M481 160V110" fill="none" stroke="#666" stroke-width="1.5" stroke-linecap="round"/>
  </g>
  <g id="roots" fill="none" stroke="#555" stroke-linecap="round">
    <path d="M478 434Q470 490 482 540T476 636" stroke-width="9"/>
    <path d="M464 434Q456 466 432 476M496 434Q506 470 528 478M478 520Q458 548 456 590M484 560Q502 580 502 620" stroke-width="4"/>
  </g>
</defs>
