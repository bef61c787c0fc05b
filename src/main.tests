// The ways to start the real server on a simulated network, disk and clock. The tests that do so
// are in scenes/, with a file for each subject. Their helpers are there too: api.tests makes
// requests, bodies.tests builds parcels and plans, and farm.tests sets up a farm.
import server/scenarios { start }

with scenarios

// A scene begins on 1 March 2027, just after 09:00, with nobody but the admin.
pub fn with_server(scene: fn()) {
  scenarios.run(main, settings: ["ADMIN_NAME=admin", "ADMIN_PASSWORD=admin password"], scene)
}

pub fn restart_with_admin(name: Str) {
  start(["ADMIN_NAME={name}", "ADMIN_PASSWORD={name} password"])
}

// Starts the server with each of these names in turn.
pub fn with_admins(names: [Str], scene: fn()) {
  scenarios.run(main, autostart: false, () => {
    for name in names { restart_with_admin(name) }
    scene()
  })
}

// This is what the releases without ranks did.
fn add_unranked_admin() {
  with saved_state.Store = database.open() {
    members.add_admin_from_env("OLD_NAME", "OLD_PASSWORD", database, role: 2)
  }
}

fn main_after_old_release() -> u8 {
  add_unranked_admin() catch _ { return 1 }
  main()
}

// Adds these admins as a release without ranks would have.
pub fn with_old_release(names: [Str], scene: fn()) {
  scenarios.run(main_after_old_release, autostart: false, () => {
    for name in names { start(["OLD_NAME={name}", "OLD_PASSWORD={name} password"]) }
    scene()
  })
}
