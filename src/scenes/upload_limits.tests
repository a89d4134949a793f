// Uploads that are too large, that there's no room for, or that have to wait their turn.
import multipart
import tasks
import server/attachments
import server/scenarios { Reply, wait }
import server/slots
import ../main { with_quota, with_server }
import ./captures { sample }
import ./console { delete, listed_count, messages, post_form, replay_of, upload }

with scenarios

// Sends only the head of a request, which is enough for it to be refused by its length.
fn declare_body(path: Str, length: Int) -> Reply {
  head = "POST {path} HTTP/1.1\r\nhost: localhost\r\ncontent-length: {length}\r\n"
  scenarios.write(path, "{head}content-type: multipart/form-data; boundary=b\r\n\r\n", 1s)[0]
}

// A shorter request is read before it's refused, and test/largest.sh tries that.
type LongRequest = Int where (16 << 20) + 65_536 < it <= 1 << 50

test "an upload is told the limit however large it is" (length: LongRequest) {
  with_server(() => {
    refused = declare_body("/replays", length)
    expect refused.status() == 413
    expect messages(refused.body) == ["A capture may have 16 MiB at most."]
  })
}

test "what's too large for another reason isn't blamed on a capture" {
  with_server(() => {
    for refused in [
      declare_body("{replay_of("K1", sample)}/delete", 20_000_000),
      post_form(List.filled(1_001, multipart.Part.field("note", "x"))),
    ] {
      expect refused.status() == 413 and not refused.contains("16 MiB")
    }
  })
}

test "an upload past the limit on the number of captures is told to delete some" {
  with_quota(attachments.Options { max_files_per_owner: 2 }, () => {
    for kiln in ["K1", "K2"] { _ = replay_of(kiln, sample) }
    refused = upload("K3", sample)
    expect listed_count() == 2
    expect messages(refused.body)
      == ["There&#39;s no room for this capture. Delete some others first."]
    expect refused.status() == 403
  })
}

type Few = Int where 1 <= it <= 3
type Action = add(kiln: Few) | remove(kiln: Few)

test "whichever limit is reached, an upload is saved if it fits, or told to delete some" (
  most_by_size: Few,
  most_by_count: Few,
  actions: [Action; 6],
) {
  quota = attachments.Options {
    max_bytes_per_owner: most_by_size * sample.size,
    max_files_per_owner: most_by_count,
  }

  with_quota(quota, () => {
    var saved = Map<Few, Text>()
    for action in actions {
      match action {
        :add(kiln) if saved.has(kiln) or saved.size < min(most_by_size, most_by_count) =>
          saved[kiln] = replay_of("K{kiln}", sample)
        :add(kiln) => {
          refused = upload("K{kiln}", sample)
          expect refused.contains("Delete some others first.") and refused.status() == 403
        }
        :remove(kiln) => if saved.swap_remove(kiln) is some(address) {
          expect delete(address).status() == 303
        }
      }

      expect listed_count() == saved.size
    }
  })
}

test "an upload to a full disk is refused in words, and is saved once there's room" {
  with_server(() => {
    scenarios.set_disk_fault(:full)
    refused = upload("K1", sample)
    expect messages(refused.body) == ["there&#39;s no room to save it"]
    expect refused.status() == 507 and listed_count() == 0

    scenarios.set_disk_fault(:ok)
    expect upload("K1", sample).status() == 303
  })
}

// Stands in for other uploads' replays, which leave one byte too little room for the sample's.
fn while_busy(scene: fn()) {
  most = 16 << 20
  slots.run_when_free_by_size("replays", most - sample.size + 1, most, 1s, scene)
    else panic("nothing else is being replayed")
}

test "an upload gets 429 once it has waited 20 seconds for its turn"
    with slots.Slots = slots.SlotTable.new() {
  with_server(() => while_busy(() => {
    began = Clock.monotonic()
    refused = upload("K1", sample)
    expect refused.status() == 429 and refused.contains("Try again in a minute.")
    expect 20s <= Clock.monotonic() - began < 21s
    expect listed_count() == 0

    // This is a byte shorter, so it needn't wait.
    expect upload("K1", sample.replace("1021", "999")).status() == 303
  }))
}

test "an upload whose turn comes in time is saved" with slots.Slots = slots.SlotTable.new() {
  with_server(() => {
    began = Clock.monotonic()
    _ = tasks.all(
      () => while_busy(() => wait(19s)),
      () => {
        wait(100ms)
        expect upload("K1", sample).status() == 303 and Clock.monotonic() - began >= 19s
      },
    )

    expect listed_count() == 1
  })
}
