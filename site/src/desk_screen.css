/* On a phone the counts are kept small, so that the teams aren't pushed off the screen. */
@media (max-width: 40rem) {
  .stats { display: grid; grid-template-columns: repeat(3, 1fr) }
  .stats > div { padding: 0; border: 0; background: none; text-align: center }
}

/* There's always room for the second line, so that no row moves as a sheet comes in. */
.clock { min-height: 2lh }

@media (min-width: 56.01rem) {
  .stats { display: grid; grid-template-columns: repeat(6, 1fr) }
  .clock { align-content: center }
}

/* Between a phone's cards and the full table, a row has two lines, with its buttons beside both.
   No width depends on a status or a time, so a press moves nothing. */
@media screen and (48rem < width < 64rem) {
  .teams :global(:is(table, thead, tbody)) { display: block }
  .teams :global(tbody tr) {
    display: grid;
    grid-template:
      "team team     team  status record" 1fr
      "left returned clock clock  record" / 7.5rem 7.5rem 1fr 8rem auto;
    gap: .25rem 0;
    padding-block: .6rem;
    border-bottom: 1px solid var(--border);
  }

  .teams :global(td) { height: auto; min-width: 0; padding: 0; border: 0; white-space: normal }
  .teams :global(td[data-label=Team]) { grid-area: team }
  .teams :global(td[data-label=Status]) { grid-area: status; justify-self: end }
  .teams :global(td[data-label=Left]) { grid-area: left }
  .teams :global(td[data-label=Returned]) { grid-area: returned }
  .teams :global(td[data-label=Clock]) { grid-area: clock }
  .teams :global(td[data-label=Record]) { grid-area: record; padding-inline-start: 1.25rem }
  .badge { margin: 0 }
  .clock { align-content: end }

  /* The headers are no longer above their cells, so they only sort, and each time is labeled. */
  .teams :global(thead tr) { display: flex; align-items: center; border-bottom: 1px solid var(--border) }
  .teams :global(thead tr)::before { content: "Sort by"; margin-inline-end: 1.5rem; color: var(--muted-foreground) }
  .teams :global(th) { align-content: center; box-shadow: none }
  .teams :global(th:not(:has(button))) { opacity: 0 }
  .teams :global(td:is([data-label=Left], [data-label=Returned]))::before { content: attr(data-label); display: block; color: var(--muted-foreground) }
}

/* In the full table, a clock wraps if it needs more than the rest of its row leaves, as after a
   start in the wrong year. These are the rest, in rem, as Chromium draws them on a touch screen:

                                           up to 72rem   wider
     the page's two margins                     5          5
     Team, at its narrowest                     9          9
     Status, as "Sheet overdue"                 7.7        7.7
     Left and Returned, as "12:16:00 p.m."     15.2       15.2
     the Clock cell's padding                   1.5        1.5
     Record                                    12.9       21.9   (style.css puts its buttons in one line)
     to spare                                   0.7        0.2
                                               52         60.5

   The table grows no wider than 71rem, which leaves a clock just over 15. If you change a column,
   change these three numbers to match, and run src/desk_widths.tests. */
@media (width >= 64rem) { .clock { width: max-content; max-width: calc(100vw - 52rem); white-space: normal } }
@media (width > 72rem) { .clock { max-width: min(100vw - 60.5rem, 15rem) } }
