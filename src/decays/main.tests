// Runs the real main on a simulated machine. The tests that do so are in tests/, by subject.
import server/scenarios { write_file }

pub const example_events: [u8] = embed "../../examples/events.txt"
const example_table: [u8] = embed "../../examples/antiparticles.txt"

// Plays a scene on a machine that has the files `events` and `table`, from examples/.
pub fn with_tool(scene: fn()) {
  scenarios.run(main, autostart: false, () => {
    write_file("events", example_events)
    write_file("table", example_table)
    scene()
  })
}
