// These tests run the real server on a simulated network, disk and clock.
import server/scenarios { anonymous }

with scenarios

fn with_server(scenario: fn()) { scenarios.run(main, scenario) }

test "a new console has no captures" {
  with_server(() => {
    expect anonymous().get("/").contains("There are no captures here.")
  })
}

test "an unknown address gets a page that says so" {
  with_server(() => {
    reply = anonymous().get("/nowhere")
    expect reply.status() == 404 and reply.header("content-type").starts_with("text/html")
  })
}
