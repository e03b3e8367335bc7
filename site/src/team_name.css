.team-name { display: inline-flex; align-items: baseline; gap: .4em; max-width: 100% }
.team-number { flex: none; padding: 0 .4em; border-radius: .3em; background: var(--foreground); color: var(--background); font: 700 .8em/1.5 var(--font-sans); print-color-adjust: exact }
bdi { min-width: 0; overflow: clip; overflow-wrap: anywhere }
