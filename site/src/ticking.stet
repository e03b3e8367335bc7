// The time by this device's clock, for countdowns. A score only ever goes by the server's.
pub var now = Clock.now().round_down(1s)

task tick {
  loop {
    await sleep(Clock.now().round_down(1s) + 1s - Clock.now())
    @now = Clock.now().round_down(1s)
  }
}
