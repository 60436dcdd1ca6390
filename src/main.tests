// Runs the real main on a simulated machine, for the tests in tests/. Each file there has one
// subject, and tests/helpers/ has what they share.
import server/scenarios

pub fn with_empty_disk(scene: fn()) { scenarios.run(main, autostart: false, () => scene()) }
