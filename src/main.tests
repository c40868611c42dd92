// Runs the real main on a simulated machine. end_to_end/ has a file of such tests for each topic.
import server/scenarios

pub fn with_tool(scene: fn()) { scenarios.run(main, autostart: false, scene) }

pub const eight_parts = "'s + 1/s + s/(s^2 + 1/2) + s/(s^2 + 2) + 3/4 s/(s^2 + 3)'"
