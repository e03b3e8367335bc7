/* On a phone the counts are kept small, so that the teams aren't pushed off the screen. */
@media (max-width: 40rem) {
  .stats { display: grid; grid-template-columns: repeat(3, 1fr) }
  .stats > div { padding: 0; border: 0; background: none; text-align: center }
}

/* There's always room for the second line, so that no row moves as a sheet comes in. */
.clock { min-height: 2lh }

@media (min-width: 56.01rem) {
  .stats { display: grid; grid-template-columns: repeat(6, 1fr) }
  .clock { align-content: center }
}
