.event-card { display: flex; gap: 1rem; align-items: start; color: inherit; text-decoration: none; --gap: .4rem }
.event-card:hover { border-color: var(--primary) }
.event-card h3 { font-size: 1.2rem }
.day { display: grid; flex: none; justify-items: center; width: 4rem; padding: .6rem 0; border-radius: var(--radius); background: var(--forest); color: var(--cream); line-height: 1.2 }
.day b { font: 700 1.7rem/1.15 var(--font-heading) }
.day small { color: inherit; text-transform: uppercase; letter-spacing: .06em; font-size: .72rem }
.event-card h3, .event-card p { margin: 0 }
