// Helpers for tests that run the real main on a simulated network and clock.
import server/scenarios { checkpoint, wait }
import ./main

// Runs the scene with a fresh broker.
pub fn with_server(scene: fn()) {
  scenarios.run(main.main, settings: ["--listen", "127.0.0.1:8090"], scene)
}

// The simulated clock's time, in whole seconds since 1970.
pub fn this_second() -> Int { checkpoint().at / 1000 }

// The broker moves its windows as each second begins. Waiting a little longer lets it do so first,
// and still leaves a test almost the whole second before the broker's time changes again.
const ms_after_tick = 10

// Waits until just after this second has begun.
pub fn wait_for_second(second: Int) {
  wait(Duration.from_ms(second * 1000 + ms_after_tick - checkpoint().at))
}

pub fn wait_for_next_second() { wait_for_second(this_second() + 1) }
