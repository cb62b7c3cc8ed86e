// Scenes run the real main on a simulated network, disk and clock. Their other helpers are in
// helpers/, and these are here because no other file can name `main`.
import server/scenarios
import ./helpers/accounts { invited, signed_in }  // so that stet eval has them

// Starts the server with a mail relay, and runs a scene.
pub fn play(scene: fn()) {
  relay: Text = "SMTP={scenarios.mail_relay_address("smtp")}"
  play_with([relay, "MAIL_FROM=app@example.com", "SITE_URL=https://app.example"], scene)
}

// The server gets only these settings, and those that add an admin.
pub fn play_with(take given: List<Text>, scene: fn()) {
  given += ["ADMIN_EMAIL=admin@example.com", "ADMIN_PASSWORD=a-password"]
  scenarios.run(main, settings: given, scene)
}
