// Uploading a capture again, when its stored copy may be missing or damaged.
import tasks
import server/scenarios { anonymous, kill, start, wait }
import ../main { with_server }
import ./captures { link_a, sample }
import ./console { delete, listed_count, page_at, replay_of, upload }

with scenarios

fn stored_copies() -> List<Text> {
  paths = scenarios.main_host().edit_disk(disk => disk.files.keys())
  paths.filter(path => path.contains("/blobs/") and not path.contains("/blobs/-"))
}

// Stops the server, and replaces or removes the file that has its only capture.
fn damage_stored_copy(damage: fn(List<u8>) -> List<u8>?) {
  kill()
  [path] = stored_copies() else panic("there's one capture")
  match damage(scenarios.read_file_bytes(path) else panic("it's there")) {
    some(bytes) => scenarios.write_file(path, bytes)
    none => scenarios.remove_file(path)
  }

  start([])
}

const unreadable_copy = "This capture is already here, but its stored copy can't be read. Delete its replay, and upload it again."

test "an upload whose stored copy can't be read gets 409, until that replay is deleted" {
  is_removed = each(false, true)
  with_server(() => {
    old_address = replay_of("K", sample)
    damage_stored_copy(bytes => if is_removed { none } else { bytes.replace("1021", "1022") })
    expect anonymous().get("{old_address}/capture").status() == 503

    copies = stored_copies()
    refused = upload("K", sample)
    expect refused.status() == 409 and refused.contains(unreadable_copy)
    expect refused.body.contains("<a href=\"{old_address}\">{old_address}</a>")
    expect listed_count() == 1 and stored_copies() == copies
    for page in ["", "/links/zone-1", "/links/zone-1/frames", "/links/zone-1/gaps"] {
      expect anonymous().get("{old_address}{page}").status() == 200
    }

    expect delete(old_address).status() == 303
    address = replay_of("K", sample)
    expect address != old_address and anonymous().get("{address}/capture").body == sample
    expect replay_of("K", sample) == address
  })
}

test "damage deep in a large copy is found, and another kiln's copy doesn't mend it" {
  is_at_end = each(false, true)
  capture = link_a.pad_end(1_000_000, '#')
  with_server(() => {
    _ = replay_of("K", capture)
    damage_stored_copy(stored => {
      var bytes = copy stored
      bytes[if is_at_end { stored.size - 1 } else { 500_000 }] ^= 1
      bytes
    })

    expect upload("K", capture).status() == 409
    expect page_at("{replay_of("K2", capture)}/capture") == capture
    expect listed_count() == 2
    expect upload("K", capture).status() == 409
  })
}

// A position counts around the file, so a small negative one is near its end.
type Damage = unharmed | removed | flipped(at: i32) | cut(at: i32) | extended(u8)

test "whatever became of the stored copy, an upload is accepted just when it downloads whole" (
  damage: Damage,
  is_long: Bool,
) {
  capture = "{sample}\n{"#".repeat(if is_long { 150_000 } else { 0 })}"
  with_server(() => {
    address = replay_of("K", capture)
    damage_stored_copy(stored => {
      var bytes = copy stored
      match damage {
        :unharmed => {}
        :removed => return none
        :flipped(at) => bytes[Int(at).floor_mod(stored.size)] ^= 1
        :cut(at) => bytes.truncate(Int(at).floor_mod(stored.size))
        :extended(byte) => bytes.push(byte)
      }

      bytes
    })

    reply = upload("K", capture)
    download = anonymous().get("{address}/capture")
    if download.end is :status(200) and download.body == capture {
      expect reply.status() == 303 and reply.header("location") == address
    } else {
      expect reply.status() == 409 and reply.contains(unreadable_copy) and reply.contains(address)
    }
  })
}

test "whatever fails, an upload isn't told that a sound copy can't be read" {
  with_server(() => {
    address = replay_of("K", sample)
    reply = simulate(() => upload("K", sample))
    expect reply.end is not :status(409)
    expect replay_of("K", sample) == address
  })
}

test "uploads that race a deletion are never led to a damaged copy, or warned of a sound one" {
  (is_damaged, delay) = (each(false, true), each(0ms, 1ms, 100ms))
  with_server(() => {
    old_address = replay_of("K", sample)
    if is_damaged { damage_stored_copy(_ => none) }
    replies = simulate(only: [], () => tasks.map_index(3, i => {
      if i < 2 { return upload("K", sample) }
      if delay > 0ms { wait(delay) }
      delete(old_address)
    }))

    expect replies[2].status() == 303
    for reply in replies[..2] {
      if is_damaged and reply.status() == 409 {
        expect reply.contains(old_address)
      } else if reply.header("location") == old_address {
        expect not is_damaged
      } else {
        expect anonymous().get("{reply.header("location")}/capture").body == sample
      }
    }
  })
}
