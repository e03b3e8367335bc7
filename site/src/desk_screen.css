/* On a phone the counts share one row, so that the teams aren't pushed off the screen. */
@media (max-width: 40rem) {
  .stats { display: flex; flex-wrap: nowrap; justify-content: space-between }
  .stats > div { flex: none; padding: 0; border: 0; background: none; text-align: center }
}
