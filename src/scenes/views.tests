// What a link's views have in common: the ways between them, and what they refuse.
import server/scenarios { anonymous }
import ../main { with_server }
import ./captures { kiln_3, sample }
import ./console { frame_rows, gap_rows, link_of, messages, replay_of, target, views }

with scenarios

test "a link's views are reached from its page and its replay's" {
  with_server(() => {
    address = replay_of("K1", kiln_3)
    zone = "{address}/links/zone-1"
    for page in [copy address, copy zone, "{zone}/frames", "{zone}/gaps"] {
      expect target(page, "Frames") == "{zone}/frames" and target(page, "Gaps") == "{zone}/gaps"
    }

    expect target("{zone}/frames", "Steps") == zone
    expect anonymous().get(address).contains("{address}/links/flue/frames")
  })
}

test "a link with no traffic has nothing to show" {
  with_server(() => {
    link = link_of("flue", sample)
    expect frame_rows(link).is_empty() and gap_rows(link).is_empty()
    expect anonymous().get("{link}/{each("frames", "gaps")}?page=2").status() == 404
  })
}

test "an unknown replay or link has no views" {
  with_server(() => {
    address = replay_of("K1", kiln_3)
    for view in views {
      expect anonymous().get("{address}/links/zone/{view}").status() == 404
      expect anonymous().get("/replays/none/links/flue/{view}").status() == 404
    }
  })
}

test "a bad setting gets 400, and is named" {
  with_server(() => {
    link = link_of("zone-1", kiln_3)
    for view in views {
      for (query, message) in [
        ("from=-1", "The from setting must be a time from 0 to 999999999999999 ms."),
        ("from=1&to=<b>", "The to setting must be a time from 0 to 999999999999999 ms."),
        ("from=5&to=4", "The from setting can&#39;t be after the to setting."),
      ] {
        reply = anonymous().get("{link}/{view}?{query}")
        expect reply.status() == 400
        expect messages(reply.body) == [message]
      }
    }
  })
}
