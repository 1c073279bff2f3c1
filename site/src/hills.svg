<svg xmlns="http://www.w3.org/2000/svg" viewBox="0 0 1000 120" preserveAspectRatio="none">
  <path fill="#1f535b" d="M0 30C90-10 150 10 240 45S400 80 520 50 760-5 1000 40V120H0Z"/>
  <path fill="#2a6862" d="M0 65C120 30 220 70 360 98 520 70 700 30 1000 75V120H0Z"/>
  <path fill="#3b7d66" d="M0 95C130 75 250 100 380 118 600 85 800 80 1000 100V120H0Z"/>
</svg>
