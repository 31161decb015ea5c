<style>path, rect, circle { vector-effect: non-scaling-stroke }</style>
<defs>
  <linearGradient id="sky" x2="0" y2="1">
    <stop offset="0" stop-color="#27344a"/>
    <stop offset="0.55" stop-color="#68798c"/>
    <stop offset="0.85" stop-color="#d6c3a1"/>
  </linearGradient>
  <radialGradient id="cloud">
    <stop offset="0" stop-color="#1b2536" stop-opacity="0.65"/>
    <stop offset="1" stop-color="#1b2536" stop-opacity="0"/>
  </radialGradient>
  <g id="clouds" fill="url(#cloud)">
    <ellipse cx="160" cy="70" rx="330" ry="70"/>
    <ellipse cx="560" cy="170" rx="300" ry="45"/>
    <ellipse cx="980" cy="60" rx="360" ry="80"/>
    <ellipse cx="300" cy="290" rx="260" ry="24"/>
    <ellipse cx="1050" cy="230" rx="240" ry="28"/>
  </g>
  <g id="beacon">
    <circle r="22" fill="#ff4d3d"/>
    <circle fill="none" stroke="#ffe9b8" stroke-width="1.5">
      <animate attributeName="r" values="30;520" dur="2.5s" repeatCount="indefinite"/>
      <animate attributeName="opacity" values="0.8;0" dur="2.5s" repeatCount="indefinite"/>
    </circle>
    <circle fill="none" stroke="#ffe9b8" stroke-width="1.5">
      <animate attributeName="r" values="30;520" dur="2.5s" begin="-1.25s" repeatCount="indefinite"/>
      <animate attributeName="opacity" values="0.8;0" dur="2.5s" begin="-1.25s" repeatCount="indefinite"/>
    </circle>
  </g>
</defs>
