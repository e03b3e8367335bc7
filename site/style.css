@import "stet/look";

/* The colors are a walking guide's: forest green, cream paper, and the orange of a checkpoint's flag. */
@palette { color: #2f6b4a; gray: warm }

:root {
  --font-size: 15px;
  --font-heading: "Iowan Old Style", Charter, "Bitstream Charter", Georgia, serif;
  --forest: #214735;
  --cream: #f6efdd;
  --flag: light-dark(#b8480f, #f5a06b);
  --background: light-dark(#faf7f0, #141311);
}

/* Whatever people type is shown whole, where the look would keep it to one line. */
h1, h2, h3, p, label, .event-card .status { overflow-wrap: anywhere }
.list small, .event-card .status { white-space: normal }

/* Only your own name in the top bar is cut short, since the bar has to stay one row in the window. */
@media (width > 48rem) { .shell > header > .row { flex-shrink: 1; min-width: 0 } }
.shell > header .wide-only { overflow: hidden; text-overflow: ellipsis; white-space: nowrap }

h1, h2, h3 { font-family: var(--font-heading) }
h1 { font-size: 2rem }
h2 { font-size: 1.5rem }
.stats > div { padding: .8rem 1rem; border: 1px solid var(--border); border-radius: var(--radius); background: var(--card) }
.stats { gap: .75rem }

.tiles { display: grid; grid-template-columns: repeat(auto-fill, minmax(min(20rem, 100%), 1fr)); gap: 1rem }
.pair { display: grid; grid-template-columns: repeat(auto-fit, minmax(min(11rem, 100%), 1fr)); gap: 1rem }
.marker { display: inline-grid; flex: none; place-items: center; width: 2rem; height: 2rem; border: 2px solid var(--flag); border-radius: 50%; color: var(--flag); font-size: .85rem; font-weight: 700 }
.marker.punched { background: var(--flag); color: var(--card) }
.word { font-family: ui-monospace, monospace; font-size: .9em; font-weight: 600; letter-spacing: .04em; color: var(--primary-text) }
.figure { font: 700 clamp(2.2rem, 9vw, 4rem)/1.1 var(--font-heading); font-variant-numeric: lining-nums tabular-nums }
.two-lines { display: grid; overflow-wrap: anywhere }
.two-lines small { color: var(--muted-foreground); font-weight: 400 }
.desk-buttons { flex-wrap: nowrap; --gap: .4rem }
@media (max-width: 72rem) { .desk-buttons { display: grid; grid-template-columns: repeat(2, max-content); padding-block: .2rem } }
.desk-buttons > button:enabled:not(.ghost) { border-color: var(--primary); background: var(--primary); color: var(--primary-foreground) }
dialog { white-space: normal }
.apart { margin-inline-end: auto }
.short-form { max-width: 32rem }
.callout { padding: .8rem 1.2rem }
.callout > p { flex: 1 1 18rem; max-width: none }

@media print { .screen-only { display: none } }

.banner { position: relative; isolation: isolate; overflow: hidden; display: grid; align-content: start; gap: .6rem; background: var(--forest); color: var(--cream) }
.banner h1 { color: inherit; font-size: clamp(1.6rem, 4vw, 2.4rem); line-height: 1.1 }

.welcome { display: grid; grid-template-columns: 3fr 2fr; align-items: center; min-height: 100dvh }
.welcome .banner { align-self: stretch; padding: 20vh 4rem 18rem; --ridge-height: 18rem }
.welcome h1 { font-size: clamp(2rem, 5vw, 3.6rem) }
.welcome .banner p { max-width: 28rem; font-size: 1.2rem }

@media (max-width: 56rem) {
  .welcome { grid-template-columns: 1fr; align-content: start; gap: 1.5rem; padding-bottom: 1.5rem }
  .welcome .banner { padding: 2rem 1.5rem 8rem; --ridge-height: 8rem }
}

.sign-in { width: calc(100% - 2rem); max-width: 24rem; margin-inline: auto }
.signed-out { visibility: hidden }
.sign-in-again { width: 26rem; border: 0; background: none; box-shadow: none }
.sign-in-again[open] { display: grid; gap: 1rem }
.sign-in-again > .row { order: -1 }
.sign-in-again::backdrop { background: var(--background) }
fieldset[name=code] { display: contents }
