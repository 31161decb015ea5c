<style>path, rect, circle { vector-effect: non-scaling-stroke }</style>
<defs>
  <linearGradient id="sky" x2="0" y2="1">
    <stop offset="0" stop-color="#27344a"/>
    <stop offset="0.55" stop-color="#68798c"/>
    <stop offset="0.85" stop-color="#d6c3a1"/>
  </linearGradient>
  <radialGradient id="cloud">
    <stop offset="0" stop-color="#1b2536" stop-opacity="0.65"/>
    <stop offset="1" stop-color="#1b2536" stop-opacity="0"/>
  </radialGradient>
  <g id="clouds" fill="url(#cloud)">
    <ellipse cx="160" cy="70" rx="330" ry="70"/>
    <ellipse cx="560" cy="170" rx="300" ry="45"/>
    <ellipse cx="980" cy="60" rx="360" ry="80"/>
    <ellipse cx="300" cy="290" rx="260" ry="24"/>
    <ellipse cx="1050" cy="230" rx="240" ry="28"/>
  </g>
  <g id="beacon">
    <circle r="22" fill="#ff4d3d"/>
    <circle fill="none" stroke="#ffe9b8" stroke-width="1.5">
      <animate attributeName="r" values="30;520" dur="2.5s" repeatCount="indefinite"/>
      <animate attributeName="opacity" values="0.8;0" dur="2.5s" repeatCount="indefinite"/>
    </circle>
    <circle fill="none" stroke="#ffe9b8" stroke-width="1.5">
      <animate attributeName="r" values="30;520" dur="2.5s" begin="-1.25s" repeatCount="indefinite"/>
      <animate attributeName="opacity" values="0.8;0" dur="2.5s" begin="-1.25s" repeatCount="indefinite"/>
    </circle>
  </g>
  <radialGradient id="mist">
    <stop offset="0.2" stop-color="#fff" stop-opacity="0.85"/>
    <stop offset="1" stop-color="#fff" stop-opacity="0"/>
  </radialGradient>
  <g id="spray" fill="#f2fbfa">
    <ellipse cx="40" cy="-25" rx="170" ry="90" fill="url(#mist)"/>
    <circle r="13"><animateMotion path="M31 0q25 -305 50 0" dur="0.6s" begin="-0.0s" repeatCount="indefinite"/></circle>
    <circle r="7"><animateMotion path="M21 0q4 -196 9 0" dur="0.6s" begin="-0.13s" repeatCount="indefinite"/></circle>
    <circle r="10"><animateMotion path="M36 0q105 -298 211 0" dur="0.6s" begin="-0.26s" repeatCount="indefinite"/></circle>
    <circle r="9"><animateMotion path="M-17 0q102 -334 204 0" dur="0.8s" begin="-0.39s" repeatCount="indefinite"/></circle>
    <circle r="11"><animateMotion path="M4 0q32 -259 64 0" dur="0.6s" begin="-0.52s" repeatCount="indefinite"/></circle>
    <circle r="11"><animateMotion path="M50 0q14 -234 29 0" dur="0.8s" begin="-0.65s" repeatCount="indefinite"/></circle>
    <circle r="13"><animateMotion path="M34 0q60 -194 120 0" dur="0.8s" begin="-0.78s" repeatCount="indefinite"/></circle>
    <circle r="14"><animateMotion path="M5 0q28 -241 57 0" dur="0.7s" begin="-0.91s" repeatCount="indefinite"/></circle>
    <circle r="7"><animateMotion path="M7 0q-13 -430 -25 0" dur="0.8s" begin="-1.04s" repeatCount="indefinite"/></circle>
    <circle r="13"><animateMotion path="M24 0q111 -309 223 0" dur="0.7s" begin="-1.17s" repeatCount="indefinite"/></circle>
    <circle r="14"><animateMotion path="M-10 0q118 -297 236 0" dur="0.9s" begin="-1.3s" repeatCount="indefinite"/></circle>
    <circle r="7"><animateMotion path="M-20 0q24 -306 49 0" dur="0.8s" begin="-1.43s" repeatCount="indefinite"/></circle>
    <circle r="15"><animateMotion path="M38 0q-24 -386 -47 0" dur="0.8s" begin="-1.56s" repeatCount="indefinite"/></circle>
    <circle r="10"><animateMotion path="M-22 0q85 -325 171 0" dur="0.7s" begin="-1.69s" repeatCount="indefinite"/></circle>
  </g>
</defs>
