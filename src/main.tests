// Scenes run the real main on a simulated network, disk and clock. helpers.tests has their steps.
import server/scenarios
import ./helpers { joined }       // so that stet eval has it
import ./sample { busy_project }  // and this

// Starts the server and runs a scene.
pub fn play(scene: fn()) { play_from([], scene) }

// The same, with these files in the data folder. The server's settings go here.
pub fn play_from(saved: [(Str, [u8])], scene: fn()) {
  paths = saved.map(((name, _)) => Text("data/{name}"))
  files = List.filled_by(paths.size, i => (paths[i][..], saved[i].1))
  settings: [Str] = [
    "ADMIN_EMAIL=admin@example.com",
    "ADMIN_PASSWORD=a-password",
    "SMTP={scenarios.mail_relay_address("smtp")}",
    "MAIL_FROM=app@example.com",
    "SITE_URL=https://app.example",
  ]

  scenarios.run(main, settings: settings, files: files, scene)
}
