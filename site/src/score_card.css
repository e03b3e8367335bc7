.stats > .total { border-color: var(--forest); background: var(--forest) }
.total dt, .total dd { color: var(--cream) }
.marked { display: grid; align-content: start; gap: .6rem; break-inside: avoid }
.marked h3 { flex: 1; font-size: 1.2rem }
li { flex-wrap: nowrap; column-gap: .75rem }
.place { flex: 1; min-width: 0; overflow-wrap: anywhere }
small :global(svg) { margin-inline-end: .2rem }
.earned { font-size: 1.1rem; font-variant-numeric: tabular-nums }
small.success { color: var(--primary-text) }
small.danger { color: var(--destructive) }
