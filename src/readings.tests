// What a reader is told when things change between two pages of a list of bulletins.
import json
import tasks
import server/rules
import server/saved_state
import server/scenarios { kill, run_command, start, TestClient }
import server/store
import ./labels { Serial }
import ./lists { Listed, numbers_by_page, shown }
import ./main
import ./people { People }
import ./samples { aria, brio }
import ./scenes { admin_settings, back_up, draft, logged_in, restore, with_server }
import ./state { Bulletin, Machine, Title }
import ./workshop

const own_list = "/my/bulletins"
const machine_list = "/machines/SN-1/bulletins"

// Ann owns the ARIA SN-1, and Bo the BRIO SN-2. P1 is a spare fan from batch B7. Bulletins 1, 2 and
// 3 are aimed at the model ARIA.
fn set_up() -> People {
  people = People()
  people.register("SN-1", "ARIA", "ann")
  people.register("SN-2", "BRIO", "bo")
  people.add_spare("P1", "FAN", "B7")
  for _ in 0..3 { people.publish(aria) }
  people
}

data Page is json.Json { bulletins: List<Listed>, next: Text? }

// Expects a page that has these bulletins, and returns its `next`.
fn read_page(client: TestClient, path: Str, from: Str, numbers: [Int], limit: Int = 2) -> Text? {
  reply = client.get("{path}?limit={limit}&from={from}")
  expect reply.status() == 200
  page = json.decode<Page>(reply.body)
  expect page.bulletins.map(listed => listed.number) == numbers
  page.next
}

// Expects a first page of just these bulletins, with more to come, and returns its `next`.
fn begin(client: TestClient, path: Str = own_list, numbers: [Int] = [3, 2]) -> Text {
  read_page(client, path, "", numbers, limit: numbers.size)
    else panic("the first page has no `next`")
}

fn expect_list_changed(client: TestClient, path: Str, from: Str) {
  reply = client.get("{path}?limit=2&from={from}")
  expect reply.status() == 409
  expect reply.text_at("error") == "list_changed"
  expect reply.text_at("message").contains("Start again without `from`")
}

test "a reading ends when a bulletin that it hasn't reached is replaced" with scenarios {
  with_server(() => {
    people = set_up()
    (reader, path) = each((people.ann, own_list), (people.shop, machine_list))
    from = begin(reader, path)
    people.publish(aria, replaces: [1])
    expect_list_changed(reader, path, from)

    expect read_page(reader, path, "", [4, 3]) is some(next)
      and read_page(reader, path, next, [2]) is none
  })
}

test "a reading ends when a swap brings a replacement into force" with scenarios {
  with_server(() => {
    people = set_up()
    people.publish(`[{"part":{"kind":"FAN","batch":"B7"}}]`, replaces: [1])
    from = begin(people.ann)
    people.swap("SN-1", `{"installed":"P1"}`)
    expect_list_changed(people.ann, own_list, from)
    expect shown(people.ann) == ["4: SN-1", "3: SN-1", "2: SN-1"]
  })
}

test "a reading ends when its reader gets another machine" with scenarios {
  with_server(() => {
    people = set_up()
    people.publish(brio)
    from = begin(people.ann)
    people.sell("SN-2", "ann")
    expect_list_changed(people.ann, own_list, from)
    expect shown(people.ann) == ["4: SN-2", "3: SN-1", "2: SN-1", "1: SN-1"]
  })
}

test "a reading outlasts other people's changes, a restart and another limit" with scenarios {
  with_server(() => {
    people = set_up()
    from = begin(people.ann)
    people.swap("SN-2", `{"installed":"P1"}`)
    people.register("SN-3", "BRIO", "bo")
    people.publish(brio, replaces: [1])
    kill()
    start([])
    for limit in [2, 200] {
      expect read_page(people.ann, own_list, from, [1], limit) is none
    }
  })
}

test "a reading ends when a bulletin that it has passed is withdrawn" with scenarios {
  with_server(() => {
    people = set_up()
    second = begin(people.ann, numbers: [3])
    third = read_page(people.ann, own_list, second, [2], limit: 1) else panic("no third page")
    people.withdraw(3)
    expect_list_changed(people.ann, own_list, third)
  })
}

test "publishing and withdrawing between two pages ends the reading, and a new one has the rest"
    with scenarios {
  with_server(() => {
    (people, fans) = (People(), `[{"part":{"kind":"FAN","batch":"B9"}}]`)
    people.register("SN-9", "ARIA", "ann", [("P9", "FAN", "B9")])
    for _ in 0..5 { people.publish(fans) }
    from = begin(people.ann, numbers: [5, 4])

    people.publish(fans)
    for number in [4, 2] { people.withdraw(number) }
    expect_list_changed(people.ann, own_list, from)
    expect numbers_by_page(people.ann, 2) == [[6, 5], [3, 1]]
  })
}

test "a reading ends when a remedy is recorded or undone on one of its machines" with scenarios {
  with_server(() => {
    people = workshop.set_up()
    first = begin(people.ann, numbers: [2])
    people.record(1, "SN-12")
    page = people.ann.get("{own_list}?limit=1&from={first}")
    expect page.int_at("bulletins.0.number") == 1 and page.int_at("bulletins.0.machines.size") == 2

    people.record(1, "SN-10")
    expect_list_changed(people.ann, own_list, first)

    second = begin(people.ann, numbers: [2])
    people.undo("SN-10", 1)
    for from in [first, second] { expect_list_changed(people.ann, own_list, from) }

    third = begin(people.ann, numbers: [2])
    people.undo("SN-10", 1)
    people.undo("SN-12", 1)
    expect read_page(people.ann, own_list, third, [1], limit: 1) is none
  })
}

fn People.refit(self, serial: Str, part: Str) {
  for field in ["removed", "installed"] { @swap(serial, json.object().put(field, part).finish()) }
}

test "a part that goes out and back ends a reading only if a remedy counted for it" with scenarios {
  with_server(() => {
    people = workshop.set_up()
    people.publish(aria)
    people.record(2, "SN-9")
    from = begin(people.ann, numbers: [3])

    people.refit("SN-9", "D3")
    expect read_page(people.ann, own_list, from, [1], limit: 1) is none

    people.refit("SN-9", "D1")
    expect_list_changed(people.ann, own_list, from)
  })
}

test "a machine that's sold during a reading gets 404" with scenarios {
  with_server(() => {
    people = set_up()
    from = begin(people.ann, machine_list)
    people.sell("SN-1", "bo")
    for cursor in [from, "zz"] {
      expect people.ann.get("{machine_list}?limit=2&from={cursor}").status() == 404
    }
  })
}

test "a `from` that isn't a `next` gets 400, and an empty one gives the first page" with scenarios {
  with_server(() => {
    people = set_up()
    for path in [own_list, machine_list] {
      for from in ["zz", "0", "2"] { expect people.ann.get("{path}?from={from}").status() == 400 }
      expect read_page(people.ann, path, "", [3, 2, 1], limit: 50) is none
    }
  })
}

test "a `next` that's been cut short or added to gets 400" with scenarios {
  with_server(() => {
    people = set_up()
    from = begin(people.ann)
    for damaged in List.filled_by(from.size - 1, cut => "{from[..cut + 1]}")
        + [from + "0", from + "00"] {
      expect people.ann.get("{own_list}?from={damaged}").status() == 400
    }
  })
}

test "a `next` from another list, or from an edition that's been lost, gets 409" with scenarios {
  with_server(() => {
    people = set_up()
    from = begin(people.ann)
    expect_list_changed(people.shop, "/machines/SN-2/bulletins", from)

    var lost = Cursor.read(from) else panic("a `next` can't be read")
    lost.start.edition += 1
    expect_list_changed(people.ann, own_list, "{lost}")
  })
}

test "a reading outlasts a write that changes nothing" with scenarios {
  with_server(() => {
    people = set_up()
    people.publish(aria)
    people.withdraw(4)
    from = begin(people.ann)
    people.withdraw(4)
    people.sell("SN-1", "ann")
    expect read_page(people.ann, own_list, from, [1]) is none
  })
}

test "a page that races a replacement has the older bulletin, or is refused" with scenarios {
  with_server(() => {
    people = set_up()
    from = begin(people.ann)
    replies = simulate(only: [], () => tasks.map_index(3, i => {
      if i == 0 {
        return people.engineer.post("/bulletins", draft(aria, replaces: [1]))
      }

      people.ann.get("{own_list}?from={from}")
    }))

    expect replies[0].status() == 201
    for page in replies[1..] {
      expect page.status() == 409 or page.int_at("bulletins.0.number") == 1
    }

    expect_list_changed(people.ann, own_list, from)
  })
}

test "a reading doesn't outlast a restore that loses its bulletins, whatever follows"
    with scenarios {
  with_server(() => {
    people = People()
    people.register("SN-9", "ARIA", "ann")
    for _ in 0..2 { people.publish(aria) }
    backup = back_up()
    for _ in 0..2 { people.publish(aria) }

    path = each(own_list, "/machines/SN-9/bulletins")
    from = begin(people.ann, path, [4])
    kill()
    start([])
    expect read_page(people.ann, path, from, [3, 2, 1], limit: 50) is none

    restore(backup)
    expect_list_changed(people.ann, path, from)

    other = draft(aria).replace("Noise", "Smoke")
    expect people.engineer.post("/bulletins", other).int_at("number") == 3
    if each(true, false) {
      expect people.engineer.post("/bulletins", other).int_at("number") == 4
    } else {
      people.withdraw(1)
    }

    expect_list_changed(people.ann, path, from)
  })
}

test "a reading outlasts a restart with a full disk" with scenarios {
  with_server(() => {
    people = set_up()
    from = begin(people.ann)
    scenarios.set_disk_fault(:full, optional: true)
    start([])
    expect read_page(people.ann, own_list, from, [1]) is none
  })
}

// This fails if `fingerprint` changes what it hashes, which would end every reading at an upgrade.
test "a `next` that an earlier release gave out still works" with scenarios {
  with_server(() => {
    people = workshop.set_up()
    people.publish(aria)
    people.record(2, "SN-9")
    people.refit("SN-9", "D1")
    people.record(2, "SN-9")
    people.record(1, "SN-10")
    people.undo("SN-10", 1)

    from = "6203831905c60de7da0350d5751183aa1363297be5252d6b79f1765820bdc3"
      + "2a87a0c2f542926d1b679f419c9417a16d724eb092fc785f5f95db19a678"
    var earlier = Cursor.read(from) else panic("the earlier `next` can't be read")

    // A stamp is random, so only the one that this run saved will do.
    earlier.start.stamp = Cursor.read(begin(people.ann, numbers: [3]))?.start.stamp
    expect read_page(people.ann, own_list, "{earlier}", [1]) is none
  })
}

test "a `next` from a release before stamps gets 409, and not 400" with scenarios {
  from = "6202821905e7da0258205adbfe5c02548ef30257def7aaa9738d097498fc" + "c51b6e1bd5386b31c028f1fe"
  with_server(() => expect_list_changed(workshop.set_up().ann, own_list, from))
}

// As much of the data as it takes, from a release that had no stamps.
type OlderState {
  machines: store.Table<Serial, Machine> = store.Table(),
  bulletins: store.Table<Int, Bulletin> = store.Table(),
}

OlderState is store.Tables

OlderState is saved_state.Stored {
  fn rules(_before: OlderState, _after: OlderState, edit _tx: saved_state.Tx) {}
}

// Saves the ARIA SN-1, and three bulletins for it that have this title.
fn save_older_data(title: Title) {
  older = saved_state.Database<OlderState>.new()
  with saved_state.Store = older.open() {
    older.change(rules.no_caller(), (state, _) => {
      state.machines.insert(samples.serial("SN-1"), Machine {
        model: samples.code("ARIA"),
        owner: none,
      })

      for number in 1..=3 {
        state.bulletins.insert(number, Bulletin { ..samples.bulletin(aria), title })
      }
    })

    older.close()
  }
}

fn older_release(title: Str) -> u8 {
  save_older_data(title) catch _ { return 1 }
  0
}

// Starts the server on that data. `older_release` is given the title as its program's name.
fn upgrade_from(title: Str) {
  expect run_command("", program: title).exit_code == 0
  start([])
}

test "on data from before there were stamps, a reading outlasts a restart but not a restore"
    with scenarios {
  scenarios.run(
    main.main,
    autostart: false,
    settings: admin_settings,
    other_programs: older_release,
    scene: () => {
      upgrade_from("Noise")
      from = begin(logged_in("boss"), machine_list)
      start([])
      expect read_page(logged_in("boss"), machine_list, from, [1]) is none

      kill()
      scenarios.main_host().edit_disk(disk => disk.files.clear())
      upgrade_from("Smoke")
      expect_list_changed(logged_in("boss"), machine_list, from)
    },
  )
}
