<defs>
  <clipPath id="eyeball"><circle r="8.5"/></clipPath>
  <path id="bird-legs" d="M-10 0L-17 22L-11 45M-22 45H2M8 0L2 22L8 45M-2 45H22" fill="none" stroke="#000" stroke-width="3.5" stroke-linecap="round" stroke-linejoin="round"/>
  <g id="bird-belly">
    <ellipse rx="30" ry="23" fill="#d4d4d4" stroke="#000" stroke-width="2"/>
    <path d="M6 4q3 4 6 0M16-3q3 4 6 0M-4 11q3 4 6 0M11 12q3 4 6 0M-15 7q3 4 6 0" fill="none" stroke="#555"/>
  </g>
  <g id="bird-body">
    <path d="M-30-30L-92-44L-84-32L-96-28L-82-20L-88-12L-26-6Z" fill="#111"/>
    <path d="M-48-22C-34-50 0-50 24-60C26-84 58-90 68-68C72-52 60-40 48-34L42-24L36-31L28-23L24-31C10-4-24-4-48-22Z" fill="#111"/>
    <path d="M14-38C6-14-20-12-44-22M2-37C-6-24-20-21-36-25M-10-37C-14-31-22-29-30-29" fill="none" stroke="#666" stroke-width="1.5" stroke-linecap="round"/>
    <path d="M40-80L28-94L42-85L40-98L49-82Z" fill="#111"/>
    <path d="M64-74Q86-72 100-54Q80-54 62-52Z" fill="#e8e8e8" stroke="#000" stroke-width="1.5" stroke-linejoin="round"/>
    <path d="M62-61Q82-61 100-54M70-68l4 1" fill="none" stroke="#000" stroke-width="1.2"/>
    <path d="M38-70l-4-1M37-65l-4 1M40-58l-3 3M46-55l-1 4M52-55l1 3" stroke="#555" stroke-width=".7" stroke-linecap="round"/>
  </g>
  <g id="bird-pupil">
    <circle r="5.2" fill="#8c8c8c" stroke="#333" stroke-width=".4"/><circle r="3.4"/>
    <circle cx="-1.6" cy="-1.8" r="1.2" fill="#fff"/>
  </g>
  <rect id="bird-lid" x="-10" y="-29" width="20" height="20" fill="#555" stroke="#000" stroke-width="1.2"/>
</defs>
