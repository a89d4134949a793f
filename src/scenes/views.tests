// What a link's views have in common: the ways between them, and what they refuse.
import server/scenarios { anonymous }
import ../main { with_server }
import ./captures { kiln_3, many_frames, sample }
import ./console {
  frame_rows, gap_rows, link_of, messages, page_at, replay_of, sheet_rows, table_rows, target,
  views,
}

with scenarios

test "a link's views are reached from its page and its replay's" {
  with_server(() => {
    address = replay_of("K1", kiln_3)
    zone = "{address}/links/zone-1"
    for page in [copy address, copy zone, "{zone}/frames", "{zone}/gaps"] {
      expect target(page, "Frames") == "{zone}/frames" and target(page, "Gaps") == "{zone}/gaps"
    }

    expect target("{zone}/frames", "Steps") == zone
    expect anonymous().get(address).contains("{address}/links/flue/frames")
  })
}

test "paging keeps a view's settings, and going to another view drops them" {
  with_server(() => {
    link = link_of("a", many_frames())
    address = "{link}/frames?from=50&page=2"
    expect page_at(address).contains("Page 2 of 4")
    expect table_rows(address).map(row => row.cut('|').0.to_int())
      == List.filled_by(200, i => some(250 + i))

    for (label, page) in [("First", 1), ("Previous", 1), ("Next", 3), ("Last", 4)] {
      expect target(address, label) == "{link}/frames?from=50&page={page}"
    }

    for (label, view) in [("Steps", ""), ("Frames", "/frames"), ("Gaps", "/gaps")] {
      expect target(address, label) == "{link}{view}"
    }
  })
}

test "links may be named as views are" {
  with_server(() => {
    capture = "link frames window=1 timeout=100 / link gaps window=1 timeout=100 / 0 frames send p / 5 gaps send q / 7 gaps recv 0"
    (frames, gaps) = (link_of("frames", capture), link_of("gaps", capture))
    expect table_rows(frames) == ["1|0|3|sent|0|0|0|1 of 1|0|p"]
    expect gap_rows(frames) == ["missing|0|0|1|0|||unanswered"]
    expect frame_rows(gaps) == ["0|0|q|5|5|7|7||2|0|passed on"]
  })
}

test "a link with no traffic has nothing to show" {
  with_server(() => {
    link = link_of("flue", sample)
    expect frame_rows(link).is_empty() and gap_rows(link).is_empty()
    expect anonymous().get("{link}/{each("frames", "gaps")}?page=2").status() == 404
  })
}

test "an unknown replay or link has no views" {
  with_server(() => {
    address = replay_of("K1", kiln_3)
    for view in views {
      expect anonymous().get("{address}/links/zone/{view}").status() == 404
      expect anonymous().get("/replays/none/links/flue/{view}").status() == 404
    }
  })
}

test "a bad setting gets 400, and is named" {
  with_server(() => {
    link = link_of("zone-1", kiln_3)
    for view in views {
      for (query, message) in [
        ("from=-1", "The from setting must be a time from 0 to 999999999999999 ms."),
        ("from=1&to=<b>", "The to setting must be a time from 0 to 999999999999999 ms."),
        ("from=5&to=4", "The from setting can&#39;t be after the to setting."),
      ] {
        reply = anonymous().get("{link}/{view}?{query}")
        expect reply.status() == 400
        expect messages(reply.body) == [message]
      }
    }
  })
}

test "a view ignores the settings that it doesn't have" {
  with_server(() => {
    link = link_of("a", many_frames())
    expect anonymous().get("{link}/frames?late=x").status() == 200
    expect sheet_rows(link, :frames, "late=x&page=9").size == 700
  })
}

test "a request with several faults is refused for the first that's checked" {
  with_server(() => {
    link = link_of("a", many_frames())
    refused = anonymous().get("{link}/gaps?from=5&to=4&late=x")
    expect refused.status() == 400
    expect messages(refused.body) == ["The from setting can&#39;t be after the to setting."]
    for view in ["?page=x", "/frames?page=x", "/gaps?page=x", "/frames?from=x&page=9"] {
      expect anonymous().get("{link}{view}").status() == 400
    }

    expect anonymous().get("{link_of("b", many_frames())}/frames?from=x").status() == 404
  })
}
