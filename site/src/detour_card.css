.detour { display: grid; grid-template-columns: repeat(auto-fit, minmax(min(22rem, 100%), 1fr)); align-items: start; gap: 1.25rem 3rem }
.verdict { --gap: .6rem }
.verdict h3 { font-size: 1.5rem }
.comparison { display: grid; grid-template-columns: 5.5rem 1fr 2.5rem; align-items: center; gap: .5rem }
.comparison b { text-align: end }
.track { border-radius: .3rem; background: var(--muted) }
.fill { height: 1rem; border-radius: inherit; background: var(--muted-foreground); transition: width .2s }
.fill.best { background: var(--primary) }
