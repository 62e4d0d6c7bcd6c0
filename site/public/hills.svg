<svg xmlns="http://www.w3.org/2000/svg" viewBox="0 0 1200 150" preserveAspectRatio="none">
  <g fill="#6f9a55" fill-opacity=".25">
    <path d="M0 70C200 0 380 30 600 70S1000 10 1200 30V150H0z"/>
    <path d="M0 100C260 140 420 60 700 80S1040 120 1200 80V150H0z"/>
    <path d="M0 125C240 85 520 140 780 125S1080 100 1200 120V150H0z"/>
  </g>
</svg>
