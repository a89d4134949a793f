// Deleting a replay, alone and while others read it.
import tasks
import server/scenarios { anonymous, wait }
import ../main { with_server }
import ./captures { long_capture, sample }
import ./console { delete, listed_count, replay_of, views }

with scenarios

test "deleting a replay takes its pages and capture, and leaves another kiln's copy" {
  with_server(() => {
    (gone, kept) = (replay_of("K1", sample), replay_of("K2", sample))
    expect delete(gone).status() == 303
    expect delete(gone).status() == 404
    wait(1h)
    for path in ["", "/capture", "/links/zone-1", "/links/zone-1/events.csv"] {
      expect anonymous().get("{gone}{path}").status() == 404
      expect anonymous().get("{kept}{path}").status() == 200
    }
  })
}

test "another site's form can't delete a replay" {
  with_server(() => {
    address = replay_of("K1", sample)
    forged = delete(address, anonymous().with_header("sec-fetch-site", "cross-site"))
    expect forged.status() == 403 and listed_count() == 1
  })
}

test "whatever fails, a deletion takes all of a replay or none of it" {
  with_server(() => {
    address = replay_of("K1", sample)
    reply = simulate(() => delete(address))
    paths = ["", "/capture", "/links/zone-1", "/links/flue/events.csv"]
    statuses = paths.map(path => anonymous().get("{address}{path}").status())
    is_kept = listed_count() == 1
    expect statuses == List.filled(4, if is_kept { 200 } else { 404 })
    expect not (is_kept and reply.end is :status(303))
  })
}

test "a download that races a deletion is whole, or isn't found" {
  with_server(() => {
    address = replay_of("K1", long_capture())
    whole = anonymous().get("{address}/links/a/events.csv").body
    replies = simulate(only: [], () => tasks.map_index(2, i => {
      if i == 0 { anonymous().get("{address}/links/a/events.csv") } else { delete(address) }
    }))

    expect replies[0].status() == 404 or replies[0].body == whole
    expect replies[1].status() == 303
  })
}

test "views that race each other and a deletion are whole, or aren't found" {
  with_server(() => {
    // This has two pages of steps, but few rows, so that many orders can be tried.
    address = replay_of(
      "K1",
      "link a window=1 timeout=5\n{"0 a send\n".repeat(2)}{"1 a recv 0\n".repeat(199)}",
    )
    paths = views.map(view => "{address}/links/a/{view}")
    whole = paths.map(path => copy anonymous().get(path).body)
    replies = simulate(only: [], () => tasks.map_index(5, i => {
      if i < 4 { anonymous().get(paths[i]) } else { delete(address) }
    }))

    for i, body in whole { expect replies[i].status() == 404 or replies[i].body == body }
    expect replies[4].status() == 303
    for path in paths { expect anonymous().get(path).status() == 404 }
  })
}
