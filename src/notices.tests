import sim
import tasks
import server/scenarios
import ./editions
import ./large
import ./lists { items_of, numbers_by_page, shown }
import ./people { People }
import ./samples { aria }
import ./scenes { draft, with_server }

// Ann owns the ARIAs SN-9 and SN-10, and Bo owns the BRIO SN-11. Each has a fan with an id and a
// batch of the same number, such as P9 from B9.
fn set_up() -> People {
  people = People()
  people.register("SN-9", "ARIA", "ann", [("P9", "FAN", "B9")])
  people.register("SN-10", "ARIA", "ann", [("P10", "FAN", "B10")])
  people.register("SN-11", "BRIO", "bo", [("P11", "FAN", "B11")])
  people
}

const fan_9 = `[{"part":{"kind":"FAN","batch":"B9"}}]`

test "an owner is shown only their own bulletins, with the machines and the reasons"
    with scenarios {
  with_server(() => {
    people = set_up()
    people.publish(aria)
    people.publish(`[{"model":"CORO"}]`)
    people.publish(`[{"serials":{"from":"SN-10","to":"SN-11"}}]`)
    expect shown(people.ann) == ["3: SN-10", "1: SN-9 SN-10"]
    expect shown(people.bo) == ["3: SN-11"]

    reply = people.bo.get("/my/bulletins")
    expect reply.text_at("bulletins.0.remedy") == "Tighten it."
    expect reply.text_at("bulletins.0.machines.0.reason")
      == "Its serial number is in the range SN-10 to SN-11."
    expect reply.text_at("bulletins.0.machines.0.matched.serials.to") == "SN-11"
  })
}

test "one machine's bulletins are shown to its owner and to staff" with scenarios {
  with_server(() => {
    people = set_up()
    people.publish(aria)
    expect shown(people.ann, "/machines/SN-9/bulletins") == ["1: SN-9"]
    expect shown(people.shop, "/machines/SN-9/bulletins") == ["1: SN-9"]
    expect people.bo.get("/machines/SN-9/bulletins").status() == 404
  })
}

test "a bulletin follows its part to another model and owner, and off a shelf" with scenarios {
  with_server(() => {
    people = set_up()
    people.publish(fan_9)
    expect shown(people.ann) == ["1: SN-9"] and shown(people.bo).is_empty()

    people.swap("SN-11", `{"removed":"P11","installed":"P9","donor":"SN-9"}`)
    expect shown(people.ann).is_empty() and shown(people.bo) == ["1: SN-11"]
    expect people.bo.get("/my/bulletins").contains("It has FAN P9, from batch B9.")

    people.swap("SN-11", `{"removed":"P9"}`)
    expect shown(people.ann).is_empty() and shown(people.bo).is_empty()

    people.swap("SN-10", `{"installed":"P9"}`)
    expect shown(people.ann) == ["1: SN-10"]
  })
}

test "a machine's bulletins go with it when it's sold" with scenarios {
  with_server(() => {
    people = set_up()
    people.publish(fan_9)
    people.sell("SN-9", "bo")
    expect shown(people.ann).is_empty() and shown(people.bo) == ["1: SN-9"]
  })
}

test "a partly replaced bulletin stays for the other machines" with scenarios {
  with_server(() => {
    people = set_up()
    people.publish(`[{"serials":{"from":"SN-1","to":"SN-99"}}]`)
    people.publish(`[{"model":"ARIA","serials":{"from":"SN-10","to":"SN-99"}}]`, replaces: [1])
    expect shown(people.ann) == ["2: SN-10", "1: SN-9"]
    expect shown(people.bo) == ["1: SN-11"]
  })
}

test "a replaced bulletin comes back when its part leaves the machines that the replacement covers"
    with scenarios {
  with_server(() => {
    people = set_up()
    people.publish(fan_9)
    people.publish(`[{"model":"ARIA","part":{"kind":"FAN","batch":"B9"}}]`, replaces: [1])
    expect shown(people.ann) == ["2: SN-9"]

    people.swap("SN-11", `{"installed":"P9","donor":"SN-9"}`)
    expect shown(people.ann).is_empty() and shown(people.bo) == ["1: SN-11"]
  })
}

test "withdrawing a replacement brings back what it replaced" with scenarios {
  with_server(() => {
    people = set_up()
    people.publish(fan_9)
    people.publish(aria, replaces: [1])
    expect people.shop.post("/bulletins/2/withdraw", "").status() == 403
    expect shown(people.ann) == ["2: SN-9 SN-10"]

    first = people.engineer.post("/bulletins/2/withdraw", "")
    expect shown(people.ann) == ["1: SN-9"]

    scenarios.wait(1m)
    expect people.engineer.post("/bulletins/2/withdraw", "").body == first.body
    expect people.engineer.post("/bulletins/3/withdraw", "").status() == 404
  })
}

test "withdrawing the middle of three brings back the first, until another replaces it"
    with scenarios {
  with_server(() => {
    people = People()
    people.register("SN-9", "ARIA", "ann")
    people.publish(aria)
    for older in [1, 2] { people.publish(aria, replaces: [older]) }
    expect shown(people.ann) == ["3: SN-9"]

    people.withdraw(2)
    expect shown(people.ann) == ["3: SN-9", "1: SN-9"]

    people.publish(aria, replaces: [1, 3])
    expect shown(people.ann) == ["4: SN-9"]
  })
}

data OwnMachine is Json { serial: Text }

test "a replacement's range, and the order of machines, go by the digits alone" with scenarios {
  with_server(() => {
    people = People()
    for serial in ["B150", "A201", "A99", "A0100"] { people.register(serial, "ARIA", "ann") }
    people.publish(aria)
    people.publish(`[{"serials":{"from":"A100","to":"A200"}}]`, replaces: [1])
    expect shown(people.ann) == ["2: A0100 B150", "1: A99 A201"]
    expect items_of<OwnMachine>(people.ann, "/my/machines?limit=1", "machines")
        .map(one => one.serial)
      == ["A99", "A0100", "B150", "A201"]
  })
}

test "each bulletin is shown with its own words and date, and each machine with its own model"
    with scenarios {
  with_server(() => {
    people = set_up()
    people.change("SN-10", `{"model":"CORO"}`)
    body =
      `{"title":"T#","fault":"F#","remedy":"R#","targets":[{"serials":{"from":"9","to":"10"}}]}`
    dates = ["1", "2"].map(number => {
      scenarios.wait(1m)
      people.engineer.post("/bulletins", body.replace("#", number)).text_at("published_at")
    })

    expect dates[0] < dates[1]
    for number in 1..=2 {
      listed = "bulletins.{2 - number}."
      for (reply, at) in [
        (people.ann.get("/my/bulletins"), listed),
        (people.ann.get("/machines/SN-9/bulletins"), listed),
        (people.shop.get("/bulletins"), listed),
        (people.shop.get("/bulletins/{number}"), ""),
      ] {
        fields =
          ["title", "fault", "remedy", "published_at"].map(field => reply.text_at(at + field))
        expect fields == ["T{number}", "F{number}", "R{number}", dates[number - 1]]
      }
    }

    own = people.ann.get("/my/bulletins")
    expect [0, 1].map(at => own.text_at("bulletins.0.machines.{at}.model")) == ["ARIA", "CORO"]
  })
}

test "a machine is named once, however many targets and parts bring it in" with scenarios {
  with_server(() => {
    people = set_up()
    people.swap("SN-9", `{"installed":"P10","donor":"SN-10"}`)
    fan = `{"part":{"kind":"FAN","batch":"B#"}}`
    people.publish("[{["9", "10", "9"].map(number => fan.replace("#", number)).join(",")}]")
    expect shown(people.ann) == ["1: SN-9"]
  })
}

test "pages are filled past other people's bulletins, and end with the owner's last"
    with scenarios {
  with_server(() => {
    people = set_up()
    expect numbers_by_page(people.ann, 1) == [[]]
    for model in ["BRIO", "ARIA", "BRIO", "BRIO", "ARIA", "ARIA", "BRIO"] {
      people.publish(`[{"model":"@"}]`.replace("@", model))
    }

    expect numbers_by_page(people.ann, 1) == [[6], [5], [2]]
    expect numbers_by_page(people.ann, 2) == [[6, 5], [2]]
    expect numbers_by_page(people.ann, 3) == [[6, 5, 2]]
    for from in ["junk", "{Int.max_value()}", "{Int.min_value()}"] {
      expect people.ann.get("/my/bulletins?from={from}").status() == 400
    }

    expect [0, 201].all(limit => people.ann.get("/my/bulletins?limit={limit}").status() == 400)
  })
}

test "long bulletins end a page early, and the next page has the rest" with scenarios {
  with_server(() => {
    people = set_up()
    long = draft(fan_9).replace("It rattles.", "🔥".repeat(20_000))
    for _ in 0..15 {
      expect people.engineer.post("/bulletins", long).status() == 201
    }

    expect numbers_by_page(people.ann, 200) == [List.filled_by(13, at => 15 - at), [2, 1]]
  })
}

// This fails by running into a test's limit, if each page goes through all the bulletins.
test "a long reading costs little behind many targets, even as others are published" {
  machines = [samples.machine("SN-1", "ARIA")]
  fleet = Fleet(machines)
  misses = List.filled(299, `{"model":"BRIO"}`).join(",")
  (own, other) = (samples.bulletin("[{misses},\{\"model\":\"ARIA\"}]"), samples.bulletin(fan_9))
  var state = State {}, from: Cursor? = none
  editions.stamp_edition(edit state)
  for number in 1..=2_000 { state.bulletins.insert(number, own) }
  for number in reverse 1..=2_000 {
    page = page_of(state, fleet, from, 1)
    expect page.bulletins.map(listed => listed.number) == [number]
    from = page.next
    if number % 100 == 0 {
      edition = editions.new_edition(edit state)
      state.bulletins.insert(2_000 + edition, Bulletin { ..other, edition })
    }
  }

  expect from is none
}

// Ann's first page, as each bulletin's number and machines. Her ten machines are a thousandth of
// the largest fleet, so this fails if it takes a thousandth of 30 seconds, or of a gigabyte.
fn cheap_page(state: State) -> List<Text> {
  limits = tasks.Limits { cpu: :total(30ms), memory: 1 << 20 }
  page =
    tasks.isolated(limits, () => page_of(state, Fleet(lookups.owned_by(state, "ann")), none, 1))
  expect page.next is none
  page.bulletins.map(
    shown => "{shown.number}: {shown.machines.map(one => "{one.serial}").join(" ")}"
  )
}

const only_sn_9 = `[{"serials":{"from":"9","to":"9"}}]`

test "bulletins that are done don't keep a new one from an owner" {
  var state = large.register(10)
  for _ in 0..80 {
    large.remedy_all(edit state, large.publish(edit state, large.disks))
  }

  large.publish(edit state, only_sn_9)
  expect cheap_page(state) == ["81: SN-9"]
}

test "however remedies pile up, a page doesn't hold them, and gets past them quickly" {
  var state = large.register(10)
  large.add_remedies(edit state, each(large.Remedies.all), each(1, 100))
  number = large.publish(edit state, only_sn_9)
  expect cheap_page(state) == ["{number}: SN-9"]
}

test "however revisions pile up, a page doesn't hold all their targets" {
  var state = large.register(10)
  large.add_revisions(edit state, each(large.Revisions.all), 100)
  for number in 2..101 { large.remedy_all(edit state, number) }
  expect cheap_page(state).is_empty()
}

// What it takes to read Ann's list of 200 bulletins for ARIAs to its end. Allocations stand in for
// time, since they're the same on every run.
fn cost_of_list(take state: State) -> Int {
  for _ in 0..200 { large.publish(edit state, aria) }
  var from: Cursor? = none, listed = 0
  cost = sim.bytes_allocated(
    () => loop {
      page = page_of(state, Fleet(lookups.owned_by(state, "ann")), from, 200)
      listed += page.bulletins.size
      from = page.next else break
    }
  )

  expect listed == 200
  cost
}

test "whatever a fleet has had fitted or remedied, a long list costs at most three times as much" {
  set_time_limit(120s)
  machines = each(100, 1_000)
  (disks_each, remedies) = each((10, 0), (100, 0), (0, 100))
  var state = large.register(machines, disks_each: disks_each)
  for _ in 0..remedies {
    large.remedy_all(edit state, large.publish(edit state, aria))
  }

  expect cost_of_list(state) <= 3 * cost_of_list(large.register(machines, disks_each: 0))
}
