// What owners' lists give once remedies have been recorded.
import server/scenarios { kill, start }
import ./lists { shown }
import ./people { People }
import ./samples { aria }
import ./scenes { with_server }
import ./workshop { set_up }

const sn_9 = "/machines/SN-9/bulletins"

// The reason for the newest bulletin in SN-9's list.
fn People.first_reason(self) -> Text { @ann.get(sn_9).text_at("bulletins.0.machines.0.reason") }

const both_disks = "It has DISK D1, from batch B7. It has DISK @, from batch B7."

test "a list names only the machines that a bulletin is open for" with scenarios {
  with_server(() => {
    people = set_up()
    people.record(1, "SN-9")
    kill()
    start([])
    expect shown(people.ann) == ["2: SN-9", "1: SN-10"]

    people.record(1, "SN-10")
    expect shown(people.ann) == ["2: SN-9"]
    expect people.ann.get("/machines/SN-10").body == `{"serial":"SN-10","model":"ARIA","parts":[]}`
  })
}

test "a suspect part that's fitted after a remedy opens it, even if it was there before"
    with scenarios {
  with_server(() => {
    people = set_up()
    expect people.record(2, "SN-9").json_at("parts") == `["D1"]`
    expect shown(people.ann, sn_9) == ["1: SN-9"]

    people.swap("SN-9", `{"installed":"D2"}`)
    expect shown(people.ann, sn_9) == ["2: SN-9", "1: SN-9"]
    expect people.first_reason() == both_disks.replace("@", "D2")

    people.swap("SN-9", `{"removed":"D2"}`)
    expect shown(people.ann, sn_9) == ["1: SN-9"]

    people.swap("SN-9", `{"removed":"D1"}`)
    people.swap("SN-9", `{"installed":"D1"}`)
    expect shown(people.ann, sn_9) == ["2: SN-9", "1: SN-9"]

    expect people.record(2, "SN-9").int_at("number") == 2
    expect shown(people.ann, sn_9) == ["1: SN-9"]
  })
}

test "a remedy doesn't travel with a part" with scenarios {
  with_server(() => {
    people = set_up()
    people.record(2, "SN-9")
    people.swap("SN-11", `{"installed":"D1","donor":"SN-9"}`)
    expect shown(people.bo) == ["2: SN-11"]
  })
}

test "two remedies that each had one of the suspect parts don't add up" with scenarios {
  with_server(() => {
    people = set_up()
    people.record(2, "SN-9")
    for (part, batch) in [("D1", "B8"), ("D3", "B7"), ("D1", "B7")] {
      people.correct_part(part, "DISK", batch)
      if part == "D3" { expect people.record(2, "SN-9").json_at("parts") == `["D3"]` }
    }

    expect shown(people.ann, sn_9) == ["2: SN-9", "1: SN-9"]
  })
}

test "a replacement needs a remedy of its own, which answers for the older one's parts"
    with scenarios {
  with_server(() => {
    people = set_up()
    people.record(1, "SN-9")
    people.publish(aria, replaces: [1, 2])
    expect shown(people.ann) == ["3: SN-9 SN-10"]

    expect people.record(3, "SN-9").json_at("parts") == `["D1"]`
    expect people.record(3, "SN-10").json_at("parts") == `[]`
    expect shown(people.ann).is_empty()

    people.swap("SN-10", `{"installed":"D2"}`)
    expect shown(people.ann) == ["3: SN-10"]

    people.withdraw(3)
    expect shown(people.ann) == ["2: SN-9 SN-10", "1: SN-10"]
  })
}

test "a replacement's reason names a part only if the replacement names its batch" with scenarios {
  with_server(() => {
    people = set_up()
    people.publish(aria, replaces: [2])
    people.record(3, "SN-9")
    people.swap("SN-9", `{"installed":"D2"}`)
    expect shown(people.ann, sn_9) == ["3: SN-9", "1: SN-9"]
    expect people.first_reason() == "Its model is ARIA."

    people.publish(`[{"part":{"kind":"DISK","batch":"B8"}}]`, replaces: [3])
    expect people.first_reason() == "It has DISK D3, from batch B8."
  })
}

test "a remedy counts for a machine's next owner, until it's undone" with scenarios {
  with_server(() => {
    people = set_up()
    people.record(1, "SN-9")
    people.sell("SN-9", "bo")
    expect shown(people.bo) == ["2: SN-9"]

    people.undo("SN-9", 1)
    expect shown(people.bo) == ["2: SN-9", "1: SN-9"]
  })
}

test "correcting a part's batch or a machine's model opens a bulletin again" with scenarios {
  with_server(() => {
    people = set_up()
    people.record(2, "SN-9")
    people.correct_part("D3", "DISK", "B7")
    expect shown(people.ann, sn_9) == ["2: SN-9", "1: SN-9"]
    expect people.first_reason() == both_disks.replace("@", "D3")

    people.publish(`[{"serials":{"from":"SN-10","to":"SN-11"}}]`)
    people.record(3, "SN-11")
    expect shown(people.bo).is_empty()

    people.change("SN-11", `{"model":"CORO"}`)
    expect shown(people.bo) == ["3: SN-11"]

    people.change("SN-11", `{"model":"BRIO"}`)
    expect shown(people.bo).is_empty()
  })
}
