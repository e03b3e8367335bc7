/* On a phone the counts are kept small, so that the teams aren't pushed off the screen. */
@media (max-width: 40rem) {
  .stats { display: grid; grid-template-columns: repeat(3, 1fr) }
  .stats > div { padding: 0; border: 0; background: none; text-align: center }
}

/* There's always room for the second line, so that no row moves as a sheet comes in. */
.clock { min-height: 2lh }

@media (min-width: 56.01rem) {
  .stats { display: grid; grid-template-columns: repeat(6, 1fr) }
  .clock { align-content: center }
}

/* Between a phone's cards and the full table, a row has two lines, with its buttons beside both.
   No width depends on a status or a time, so a press moves nothing. */
@media screen and (48rem < width < 64rem) {
  .teams :global(:is(table, thead, tbody)) { display: block }
  .teams :global(tbody tr) {
    display: grid;
    grid-template:
      "team team     team  status record" 1fr
      "left returned clock clock  record" / 7.5rem 7.5rem 1fr 8rem auto;
    gap: .25rem 0;
    padding-block: .6rem;
    border-bottom: 1px solid var(--border);
  }

  .teams :global(td) { height: auto; min-width: 0; padding: 0; border: 0; white-space: normal }
  .teams :global(td[data-label=Team]) { grid-area: team }
  .teams :global(td[data-label=Status]) { grid-area: status; justify-self: end }
  .teams :global(td[data-label=Left]) { grid-area: left }
  .teams :global(td[data-label=Returned]) { grid-area: returned }
  .teams :global(td[data-label=Clock]) { grid-area: clock }
  .teams :global(td[data-label=Record]) { grid-area: record; padding-inline-start: 1.25rem }
  .badge { margin: 0 }
  .clock { align-content: end }

  /* The headers are no longer above their cells, so they only sort, and each time is labeled. */
  .teams :global(thead tr) { display: flex; align-items: center; border-bottom: 1px solid var(--border) }
  .teams :global(thead tr)::before { content: "Sort by"; margin-inline-end: 1.5rem; color: var(--muted-foreground) }
  .teams :global(th) { align-content: center; box-shadow: none }
  .teams :global(th:not(:has(button))) { opacity: 0 }
  .teams :global(td:is([data-label=Left], [data-label=Returned]))::before { content: attr(data-label); display: block; color: var(--muted-foreground) }
}

/* In the full table, a clock wraps if it needs more than the other columns leave on a touch screen,
   as after a start in the wrong year. They leave less once the buttons are in one line. */
@media (width >= 64rem) { .clock { width: max-content; max-width: calc(100vw - 52rem); white-space: normal } }
@media (width > 72rem) { .clock { max-width: min(100vw - 60.5rem, 15rem) } }
