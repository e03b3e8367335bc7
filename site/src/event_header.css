.banner { padding: 2rem 2rem 3rem; border-radius: calc(var(--radius) * 1.6); --ridge-height: 9rem }
.banner :global(.badge) { background: var(--cream); color: var(--forest) }
.facts { display: flex; flex-wrap: wrap; gap: .25rem 1.5rem; margin: 0; padding: 0; list-style: none }
.facts li { display: flex; align-items: center; gap: .4rem; margin: 0 }

@media (max-width: 56rem) { .banner { padding: 1.1rem 1.1rem 2.5rem; --ridge-height: 4rem } }
@media print { .banner { padding: 0; border-radius: 0; background: none; color: black } }
