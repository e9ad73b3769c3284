// Runs the real main on a simulated machine, for the tests in command/, which has a file for each
// subject. It's here because only this file can name main.
import server/scenarios { write_file }

// Plays the scene on a machine that has the files `q` and `log`.
pub fn with_tool(query: [u8] = [], log: [u8] = [], scene: fn()) {
  scenarios.run(main, autostart: false, () => {
    write_file("q", query)
    write_file("log", log)
    scene()
  })
}
