.team-name { display: inline-flex; align-items: baseline; gap: .4em; max-width: 100% }
.team-number { flex: none; padding: 0 .4em; border-radius: .3em; background: var(--foreground); color: var(--background); font: 700 .9em/1.4 var(--font-sans); print-color-adjust: exact }
bdi { min-width: 0; overflow: clip; overflow-wrap: anywhere }
