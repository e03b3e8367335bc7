.team-clock { display: grid; justify-items: center; gap: .75rem; padding-block: 2.5rem; text-align: center }
progress { width: min(26rem, 100%) }
.team-clock p { margin: 0 }
