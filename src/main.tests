// Scenes run the real main on a simulated network, disk and clock.
import server/scenarios
import ./account { joined, signed_in }  // so that stet eval has these

// Starts the server and runs a scene.
pub fn play(scene: fn()) { scenarios.run(main, settings: test_settings(), scene) }

// With little memory for each request, a few rows show what a crowd would.
pub fn play_with_memory(bytes: Int, scene: fn()) {
  small_server = http.Config { ..routes.config(), memory: bytes }
  scenarios.run(() => {
    serve(small_server)
    0
  }, settings: test_settings(), scene)
}

fn test_settings() -> List<Text> {
  [
    "ADMIN_EMAIL=admin@example.com",
    "ADMIN_PASSWORD=a-password",
    "SMTP={scenarios.mail_relay_address("smtp")}",
    "MAIL_FROM=app@example.com",
    "SITE_URL=https://app.example",
  ]
}
