// The hills along the bottom of a banner.
pub view Ridge() {
  <svg class="ridge" viewBox="0 0 1200 200" preserveAspectRatio="xMaxYMax slice" aria-hidden="true">
    <circle class="sun" cx="985" cy="74" r="30"/>
    <path
      class="far"
      d="M0 200V168l140-22 120 14 170-30 130 16 130-52 70 24 110-72 90 62 50-18 80-54 110 66v98z"
    />
    <path
      class="middle"
      d="M0 200v-16l210-16 170 12 190-22 120 10 110-46 100 34 110-32 90 24 100-30v82z"
    />
    <path class="near" d="M0 200v-4l330-6 250 4 190-18 150 12 140-24 140 14v22z"/>
    <path class="trail" d="M600 190q90-6 140-24t64-30 96 28 110-26 50-50 30-46"/>
    <path class="flag" d="M1089 38V12l20 7-18 7v12z"/>
  </svg>
}
