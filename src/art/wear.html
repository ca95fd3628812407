<g id="wear" pointer-events="none">
  <radialGradient id="vignette" r=".75">
    <stop offset=".55" stop-opacity="0"/><stop offset="1" stop-opacity=".55"/>
  </radialGradient>
  <rect width="960" height="720" fill="url(#vignette)"/>
  <rect width="960" height="720" opacity="0">
    <animate id="flicker" attributeName="opacity" calcMode="discrete" dur="1.3s" repeatCount="indefinite" values=".02;.08;.04;.1;0;.06;.03;.09;.05;0;.07;.11;.02;.06;.01;.08;.04"/>
  </rect>
  <path d="M0 0Q3 300-1 720" fill="none" stroke="#fff" stroke-opacity=".3" transform="translate(-9)">
    <animateTransform attributeName="transform" type="translate" calcMode="discrete" dur="2.9s" repeatCount="indefinite" values="-9;212;215;209;214;-9;-9;-9;-9;-9;731;-9;-9;-9;-9;588;591;585;-9;-9;-9;-9;-9;94;-9;-9;-9;-9;-9"/>
  </path>
  <path d="M0 0Q-4 420 2 720" fill="none" stroke="#000" stroke-opacity=".35" stroke-width="1.5" transform="translate(-9)">
    <animateTransform attributeName="transform" type="translate" calcMode="discrete" dur="3.7s" repeatCount="indefinite" values="-9;-9;-9;844;840;846;843;-9;-9;-9;-9;-9;-9;367;-9;-9;-9;-9;-9;-9;-9;651;655;-9;-9;-9;-9;149;-9;-9;-9"/>
  </path>
</g>
