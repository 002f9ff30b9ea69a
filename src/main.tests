// Scenes run the real main on a simulated network, disk and clock. board.tests has examples, and
// helpers/ has what they share.
import server/scenarios
import ./helpers/accounts { new_shift }  // so that stet eval has it

const first_manager: [Str] = ["ADMIN_EMAIL=manager@example.com", "ADMIN_PASSWORD=a-password"]

// Starts the server and runs a scene.
pub fn play(scene: fn()) { play_on([], scene) }

// The same, on a disk that starts with these files.
pub fn play_on(files: [(Str, [u8])], scene: fn()) {
  mail: [Str] = [
    "SMTP={scenarios.mail_relay_address("smtp")}",
    "MAIL_FROM=app@example.com",
    "SITE_URL=https://app.example",
  ]

  scenarios.run(main, settings: first_manager + mail, files: files, scene)
}

// The same, on a server that has no relay. It has one mail setting, since with none a test's build
// prints each mail, as `stet run` does, where the built server refuses to send it.
pub fn play_without_mail(scene: fn()) {
  scenarios.run(main, settings: first_manager + ["MAIL_FROM=app@example.com"], scene)
}
