import tasks
import server/scenarios { kill, start, TestClient }
import ./large
import ./lists { pages_of }
import ./people { People }
import ./samples { aria }
import ./scenes { logged_in, with_server }
import ./workshop { set_up }

data Row is Json { serial: Text, status: Text }

// Each page of a campaign's list, as its machines and their statuses.
fn statuses_by_page(client: TestClient, number: Int, query: Str = "limit=50") -> List<List<Text>> {
  pages_of<Row>(client, "/bulletins/{number}/machines?{query}", "machines")
    .map(page => page.map(row => "{row.serial} {row.status}"))
}

fn People.progress(self, number: Int) -> (Int, Int) {
  reply = @engineer.get("/bulletins/{number}/progress")
  (reply.int_at("open"), reply.int_at("done"))
}

test "a campaign has each machine that its bulletin is in force for, owned or not" with scenarios {
  with_server(() => {
    people = set_up()
    people.record(1, "SN-9")
    kill()
    start([])
    for staff in [people.engineer, people.shop, people.registrar, logged_in("boss")] {
      expect statuses_by_page(staff, 1) == [["SN-9 done", "SN-10 open", "SN-12 open"]]
      expect staff.get("/bulletins/1/progress").body == `{"open":2,"done":1}`
    }

    expect statuses_by_page(people.engineer, 1, "status=done&limit=1") == [["SN-9 done"]]
    expect statuses_by_page(people.engineer, 1, "status=open&limit=1")
      == [["SN-10 open"], ["SN-12 open"]]
  })
}

test "a campaign's machine is as in its owner's list, with a status" with scenarios {
  with_server(() => {
    people = set_up()
    listed = people.ann.get("/my/bulletins").json_at("bulletins.0.machines.0")
    expect people.engineer.get("/bulletins/2/machines").json_at("machines.0")
      == listed.trim_suffix("}") + `,"status":"open"}`
  })
}

test "only staff follow a campaign, of a bulletin that exists" with scenarios {
  with_server(() => {
    people = set_up()
    for view in ["machines", "progress"] {
      expect [1, 99].all(number => people.ann.get("/bulletins/{number}/{view}").status() == 403)
      expect [0, 99].all(number => people.shop.get("/bulletins/{number}/{view}").status() == 404)
    }

    for query in ["status=fixed", "status=OPEN", "status=", "limit=0", "limit=201"] {
      expect people.engineer.get("/bulletins/1/machines?{query}").status() == 400
    }

    // As on /my/machines, a `from` that isn't a `next` gives the first page.
    expect people.engineer.get("/bulletins/1/machines?from=SN-10").int_at("machines.size") == 3
  })
}

test "swapping out a suspect part drops its machine from both counts" with scenarios {
  with_server(() => {
    people = set_up()
    people.record(2, "SN-9")
    expect people.progress(2) == (0, 1)

    people.swap("SN-11", `{"installed":"D1","donor":"SN-9"}`)
    expect people.progress(2) == (1, 0) and statuses_by_page(people.shop, 2) == [["SN-11 open"]]
  })
}

test "a bulletin that's mistyped, replaced or withdrawn reaches nobody" with scenarios {
  with_server(() => {
    people = set_up()
    people.record(1, "SN-9")
    people.publish(aria, replaces: [1, 2])
    people.publish(`[{"model":"AIRA"}]`)
    people.record(3, "SN-9")
    expect [1, 3, 4].map(number => people.progress(number)) == [(0, 0), (2, 1), (0, 0)]

    people.withdraw(3)
    expect [1, 3].map(number => people.progress(number)) == [(2, 1), (0, 0)]
    expect [3, 4].all(number => statuses_by_page(people.shop, number) == [[]])
  })
}

test "a campaign's pages are filled past other machines, whatever their limit" with scenarios {
  with_server(() => {
    people = set_up()
    var expected = List<Text>()
    for n in 80..140 {
      is_hit = n < 90 or n % 13 == 0
      model = if is_hit { "CORO" } else { "BRIO" }
      people.register("X{n}", model)
      if is_hit { expected.push("X{n} open") }
    }

    people.publish(`[{"model":"CORO"}]`)
    for limit in 1..=expected.size + 1 {
      expect statuses_by_page(people.shop, 3, "limit={limit}")
        == expected.chunks(limit).map(page => copy page)
    }
  })
}

// A campaign's counts of open and done machines. Ten machines are a hundredth of a chunk, so this
// fails if it takes much of a hundredth of a request's memory.
fn cheap_counts(state: State, number: Int) -> (Int, Int) {
  statuses = tasks.isolated(tasks.Limits { cpu: :total(30ms), memory: 1 << 20 }, () => {
    var campaign = Campaign(state, number, chunk_size: max_chunk_size)
    state.machines.all().keys().filter_map(serial => campaign.follow(state, serial)?.status)
  })

  (statuses.count(status => status is :open), statuses.count(status => status is :done))
}

test "however remedies pile up, a campaign doesn't hold them" {
  var state = large.register(10)
  kind = each(large.Remedies.all)
  large.add_remedies(edit state, kind, 100)
  done = if kind is :for_parts_since_replaced { 0 } else { 10 }
  expect cheap_counts(state, state.bulletins.size()) == (0, done)

  fresh = large.publish(edit state, aria)
  expect cheap_counts(state, fresh) == (10, 0)
}

test "however revisions pile up, a campaign doesn't hold all their targets" {
  var state = large.register(10)
  large.add_revisions(edit state, each(large.Revisions.all), 100)
  expect cheap_counts(state, 1) == (0, 0)
  expect cheap_counts(state, 101) == (0, 10)
}
