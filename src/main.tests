// Runs the real server on a simulated network, disk and clock, for the tests in src/scenes.
import server/rules
import server/scenarios { start }
import ./report

pub fn with_server(scenario: fn()) { scenarios.run(main, scenario) }

pub fn with_quota(quota: attachments.Options, scenario: fn()) {
  scenarios.run(() => {
    serve(quota)
    0
  }, scenario)
}

pub const cr_in_payload = "link a window=2 timeout=100\n0 a send p\rq"

// Saves that capture as earlier versions did.
fn save_with_cr() {
  reports = report.of_capture(cr_in_payload.replace("\r", " "))
  with saved_state.Store = saved_state_disk.open(database, saved_state.Options {}) {
    attachments.create_many(
      rules.no_caller(),
      "console",
      database.upload_folder(),
      [cr_in_payload.bytes],
      database,
      (state, tx, files) => {
        id = state.add_replay(edit tx, "K1", files[0], reports)
        _ = state.pages.update((id, "a", 1), steps => { steps[0].event = :sent(0, "p\rq") })
      },
    )
  }
}

// Runs a scene on a server whose only replay is of that capture, for kiln K1.
pub fn with_earlier_replay(scenario: fn()) {
  scenarios.run(
    () => {
      if Env.get("EARLIER") == "yes" { save_with_cr() } else { _ = main() }
      0
    },
    settings: ["EARLIER=yes"],
    () => {
      start(["EARLIER=no"])
      scenario()
    },
  )
}
