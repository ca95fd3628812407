<defs>
  <g id="cicada" stroke-width="1.3" stroke-linecap="round">
    <path d="M-3-4L-5 0H-8M3-4L5 0H8M-6-10L-11-7M6-10L11-7M-6-15L-12-15L-11-19M6-15L12-15L11-19" fill="none"/>
    <ellipse cy="-11.5" rx="7.5" ry="9"/>
    <path d="M-7-13Q0-10 7-13M-6.5-9Q0-6 6.5-9" fill="none" stroke-width=".8"/>
    <ellipse cy="-22" rx="8" ry="5.5"/>
    <g fill="#fff" stroke="#000" stroke-width="1">
      <circle cx="-6" cy="-22.5" r="4"/><circle cx="6" cy="-22.5" r="4"/>
    </g>
    <g fill="#000" stroke="none">
      <circle cx="-5.5" cy="-23.8" r="1.8"/><circle cx="5.5" cy="-23.8" r="1.8"/>
    </g>
  </g>
  <use id="body-left" href="#cicada" fill="#f0f0f0" stroke="#000"/>
  <use id="body-right" href="#cicada" fill="#111" stroke="#e4e4e4"/>
  <path id="hat-left" d="M-8-27Q0-24.5 8-27L5.5-28C6-37-6-37-5.5-28Z" fill="#000" stroke="#ddd" stroke-width=".7"/>
  <path id="hat-right" d="M-8-27Q0-24.5 8-27L4.5-28L5.5-37H-5.5L-4.5-28ZM-4.6-29.5H4.6" fill="#eee" stroke="#000" stroke-width=".9"/>
  <path id="wings" d="M-3-19C-16-22-20-4-15 1C-8-1-4-9-3-19L-14-2M3-19C16-22 20-4 15 1C8-1 4-9 3-19L14-2" fill="#fff" fill-opacity=".7" stroke="#222" stroke-width=".6"/>
</defs>
