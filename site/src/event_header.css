.banner { padding: 2.25rem 2rem 5rem; border-radius: calc(var(--radius) * 1.6); --ridge-height: 9rem }
.banner :global(.badge) { background: var(--cream); color: var(--forest) }
.facts { display: flex; flex-wrap: wrap; gap: .25rem 1.5rem; margin: 0; padding: 0; list-style: none }
.facts li { display: flex; align-items: center; gap: .4rem; margin: 0 }

nav { display: flex; gap: 1.75rem; margin-top: -.75rem; border-bottom: 1px solid var(--border) }
nav a { margin-bottom: -1px; padding: .6rem .1rem; border-bottom: 3px solid transparent; color: var(--muted-foreground); font-weight: 600; text-decoration: none }
nav a:hover, nav a[aria-current] { color: var(--foreground) }
nav a[aria-current] { border-color: var(--flag) }

@media (max-width: 56rem) { .banner { padding: 1.1rem 1.1rem 2.5rem; --ridge-height: 4rem } }
@media (max-width: 28rem) { nav { justify-content: space-between; gap: .5rem } }
@media print { .banner { padding: 0; border-radius: 0; background: none; color: black } }
