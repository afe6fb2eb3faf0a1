// Compares the time of each call across several scenes, for the scripts beside it.

import extra/timing

// This leaves room for a busy computer, and for the second read that a deep number takes.
const max_slowdown = 4.0

// The name that a call has to be timed under.
pub fn label(call: Str, scene: Str) -> Text { "{call} {scene}" }

// Returns an exit code, which is 1 if a call is much slower in some scene than in the
// first. time_all has to time every call in every scene. Those whose labels are exempt may be
// slower.
pub fn check<E>(
  calls: [Text],
  scenes: [Text],
  exempt: [Text],
  time_all: fn(edit timing.Bench) fails E,
) -> u8 fails E {
  report = timing.run(timing.Options { time_per_case: 100ms }, time_all)
  Console.print(report.text())

  var code: u8 = 0
  for call in calls {
    limit = max_slowdown * best_time(report, label(call, scenes[0]))
    for scene in scenes {
      name = label(call, scene)
      if best_time(report, name) > limit and not exempt.has(name) {
        Log.line("broken: {call} slows {scene}")
        code = 1
      }
    }
  }

  code
}

// Other work on the computer only ever adds time, so the best round is the one to use.
fn best_time(report: timing.Report, name: Str) -> F64 {
  (report.get(name) else panic("it was timed")).best()
}
