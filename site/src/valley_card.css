.valley { display: flex; flex-direction: column; gap: .6rem; break-inside: avoid }
.valley h3 { flex: 1; font-size: 1.2rem }
.valley > button { margin-top: auto }
li { flex-wrap: nowrap; column-gap: .75rem }
.place { flex: 1; min-width: 0; overflow-wrap: anywhere }
.worth { white-space: nowrap; font-size: 1.1rem; font-variant-numeric: tabular-nums }
.worth span { font-size: .8rem; font-weight: 400 }
