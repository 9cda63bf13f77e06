// Helpers for the tests that run the real main on a simulated machine.
import server/scenarios { CommandResult, run_command }
import ./board { Side }
import ./main

pub fn with_tool(scene: fn()) { scenarios.run(main.main, autostart: false, scene) }

pub fn expect_report(arguments: Str, expected: Str) {
  with_tool(() => {
    expect run_command(arguments) == CommandResult { stdout: expected }
  })
}

// Writes a side as the command takes it.
pub fn written(position: Side) -> Text { position.counts[1..].map(count => "{count}").join(",") }
