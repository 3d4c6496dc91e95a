// Scenes run the real main on a simulated network, disk and clock.
import error
import server/scenarios { move_clock }
import ./account { joined }  // so that stet eval has it

// Starts the server and runs a scene. Put any settings that the server needs here, as in "LIMIT=5".
pub fn play(scene: fn()) {
  play_after(() => {}, scene)
}

// Runs `prepare` each time that the server is about to start.
pub fn play_after(prepare: concurrent fn() fails error.Error | settings.Invalid, scene: fn()) {
  settings: [Str] = [
    "ADMIN_EMAIL=admin@example.com",
    "ADMIN_PASSWORD=a-password",
    "SMTP={scenarios.mail_relay_address("smtp")}",
    "MAIL_FROM=app@example.com",
    "SITE_URL=https://app.example",
  ]

  scenarios.run(() => {
    prepare()
    main()
  }, settings: settings, scene)
}

// Starts the scene just after 5 PM on Friday, January 8, 2027.
pub fn play_in_january(scene: fn()) {
  play(() => {
    move_clock(-24h * 52 + 8h)
    scene()
  })
}
