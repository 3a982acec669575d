// Times the stages of the scripts in test/.

// A stage takes a few tenths of a second at most, so this leaves room for a slow or busy machine.
const stage_limit = 10s

pub fn ensure(holds: Bool, what: Str) {
  if holds { return }

  // An optimized build leaves values out of a panic's message.
  Console.print("expected that {what}")
  panic("a check failed")
}

// Runs a stage's steps, and gives up once they've taken too long.
pub fn run_stage<E>(name: Str, count: Int, step: fn(Int) fails E) fails E {
  started = Clock.monotonic()
  for at in 0..count {
    step(at)
    if at < 1000 or at % 1000 == 0 or at == count - 1 {
      ensure(Clock.monotonic() - started < stage_limit, "`{name}` takes under {stage_limit}")
    }
  }

  Console.print("  {name}: {(Clock.monotonic() - started).ms()} ms")
}
