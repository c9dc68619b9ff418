// The tests in scenes/ run the real main on a simulated machine, with a file for each subject. Only
// this file can name main.
import server/scenarios

pub fn with_machine(scene: fn()) { scenarios.run(main, autostart: false, scene) }
