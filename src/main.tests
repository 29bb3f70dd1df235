// Scenes run the real main on a simulated network, disk and clock.
import server/rules
import server/scenarios
import ./account { joined, signed_in }  // so that stet eval has these
import ./roles { Role }

// Starts the server and runs a scene.
pub fn play(scene: fn()) {
  scenarios.run(main, settings: test_settings(), other_programs: earlier_release, scene)
}

// Saved data may have someone in the office with an open application, which no route now allows.
pub fn make_researcher_unchecked(id: Str) {
  scenarios.kill()
  expect scenarios.run_command("", program: id).exit_code == 0
  scenarios.start([])
}

// This is run under the name of the account that it promotes.
fn earlier_release(id: Str) -> u8 {
  promote(id) catch _ { return 1 }
  0
}

fn promote(id: Str) {
  with saved_state.Store = database.open(state.store_options) {
    database.change(rules.no_caller(), (_, tx) => {
      members.set_role(edit tx, id, Role.researcher.rank(), members.allowed_by_app(), database)
    })
  }
}

// With little memory for each request, a few rows show what a crowd would.
pub fn play_with_memory(bytes: Int, scene: fn()) {
  small_server = http.Config { ..routes.config(), memory: bytes }
  scenarios.run(() => {
    serve(small_server)
    0
  }, settings: test_settings(), scene)
}

fn test_settings() -> List<Text> {
  [
    "ADMIN_EMAIL=admin@example.com",
    "ADMIN_PASSWORD=a-password",
    "SMTP={scenarios.mail_relay_address("smtp")}",
    "MAIL_FROM=app@example.com",
    "SITE_URL=https://app.example",
  ]
}
