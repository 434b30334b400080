// Runs generated histories on the server and on a plain model of SPEC.md, and compares each owner's
// list after every step. The model calls none of the server's code.
import json
import server/scenarios { kill, start, TestClient }
import ./scenes { draft, hire, shown, sign_up, with_server }

// The numbers sort one way as numbers and another as text. The rows are in the order of a reply.
table Computer | serial: Str | number: Int | model: Str {
  nine         | "SN-9"      | 9           | "ARIA"
  ten          | "SN-10"     | 10          | "ARIA"
  eleven       | "Z011"      | 11          | "BRIO"
  hundred      | "SN-100"    | 100         | "BRIO"
}

table Piece | kind: Str | batch: Str {
  fan_a     | "FAN"     | "B1"
  fan_b     | "FAN"     | "B1"
  fan_c     | "FAN"     | "B2"
  disk      | "DISK"    | "B1"
}

type Owner = ann | bo

// Each is aimed at what these computers or this piece have: their model, a range or a batch.
type Aim =
  | model(Computer)
  | range(Computer, Computer)
  | batch(Piece)
  | batch_in_model(Piece, Computer)

// Bulletins are picked by counting back from the newest, so that most picks find one.
type Back = Int where 0 <= it <= 2

type Step =
  | publish(Aim)
  | replace(Back, Aim)
  | replace_two(Back, Aim, Aim)
  | withdraw(Back)
  | install(Piece, Computer)
  | remove(Piece)
  | sell(Computer, Owner)
  | crash

type Steps = List<Step> where it.size <= 20

data Published { aims: List<Aim>, replaces: List<Int>, is_withdrawn: Bool = false }

// `owners` is by Computer, `places` by Piece, and `bulletins` by number, counting from 1.
data World { owners: List<Owner>, places: List<Computer?>, bulletins: List<Published> = [] }

fn World.is_aimed(self, aim: Aim, computer: Computer) -> Bool {
  match aim {
    :model(like) => like.model == computer.model
    :range(a, b) => min(a.number, b.number) <= computer.number <= max(a.number, b.number)
    :batch(like) => Piece.all.any(piece => {
      @places[Int(piece)] == some(computer)
        and piece.kind == like.kind
        and piece.batch == like.batch
    })
    :batch_in_model(piece, like) =>
      @is_aimed(:batch(piece), computer) and like.model == computer.model
  }
}

fn World.covers(self, bulletin: Published, computer: Computer) -> Bool {
  not bulletin.is_withdrawn and bulletin.aims.any(aim => @is_aimed(aim, computer))
}

fn World.expected(self, owner: Owner) -> List<Text> {
  var lines = List<Text>()
  for at, bulletin in reverse @bulletins {
    affected = Computer.all.filter(computer => {
      is_replaced = @bulletins.any(other => other.replaces.has(at + 1) and @covers(other, computer))
      @owners[Int(computer)] == owner and @covers(bulletin, computer) and not is_replaced
    })

    if not affected.is_empty() {
      lines.push("{at + 1}: {affected.map(computer => computer.serial).join(" ")}")
    }
  }

  lines
}

fn World.picks(self, backs: [Int]) -> List<Int> {
  backs.map(back => @bulletins.size - back).filter(number => number >= 1)
}

fn target_json(aim: Aim) -> Text {
  match aim {
    :model(like) => json.object().put("model", like.model).finish()
    :range(a, b) => {
      ends = json.object()
        .put("from", "SN-{min(a.number, b.number)}")
        .put("to", "SN-{max(a.number, b.number)}")
      json.object().object("serials", ends).finish()
    }
    :batch(piece) => json
      .object()
      .object("part", json.object().put("kind", piece.kind).put("batch", piece.batch))
      .finish()
    :batch_in_model(piece, like) => {
      batch = json.object().put("kind", piece.kind).put("batch", piece.batch)
      json.object().put("model", like.model).object("part", batch).finish()
    }
  }
}

data Staff { registrar: TestClient, shop: TestClient, engineer: TestClient }

fn World.publish(edit self, staff: Staff, take aims: List<Aim>, backs: [Int]) {
  replaces = @picks(backs)
  body = draft("[{aims.map(aim => target_json(aim)).join(",")}]", replaces)
  expect staff.engineer.post("/bulletins", body).int_at("number") == @bulletins.size + 1
  @bulletins.push(Published { aims, replaces })
}

fn World.apply(edit self, staff: Staff, step: Step) {
  match step {
    :publish(aim) => @publish(staff, [aim], [])
    :replace(back, aim) => @publish(staff, [aim], [back])
    :replace_two(back, first, second) => @publish(staff, [first, second], [back, back + 1])
    :withdraw(back) => for number in @picks([back]) {
      expect staff.engineer.post("/bulletins/{number}/withdraw", "").status() == 200
      @bulletins[number - 1].is_withdrawn = true
    }
    :install(piece, computer) => {
      var swap = json.object().put("installed", piece.name)
      if @places[Int(piece)] is some(donor) { swap = swap.put("donor", donor.serial) }
      status = staff.shop.post("/machines/{computer.serial}/swaps", swap.finish()).status()
      expect status == if @places[Int(piece)] == some(computer) { 400 } else { 201 }
      @places[Int(piece)] = computer
    }
    :remove(piece) => if @places[Int(piece)] is some(computer) {
      swap = json.object().put("removed", piece.name).finish()
      expect staff.shop.post("/machines/{computer.serial}/swaps", swap).status() == 201
      @places[Int(piece)] = none
    }
    :sell(computer, owner) => {
      sale = json.object().put("owner", owner.name).finish()
      expect staff.registrar.patch("/machines/{computer.serial}", sale).status() == 200
      @owners[Int(computer)] = owner
    }
    :crash => {
      kill()
      start([])
    }
  }
}

// Ann owns every computer but the last, and each has one piece.
fn set_up(staff: Staff) -> World {
  var world = World { owners: [:ann, :ann, :ann, :bo], places: [none, none, none, none] }
  for at, computer in Computer.all {
    piece = Piece.all[at]
    machine = json.object()
      .put("serial", computer.serial)
      .put("model", computer.model)
      .put("owner", world.owners[at].name)
    part = json.object().put("id", piece.name).put("kind", piece.kind).put("batch", piece.batch)
    expect staff.registrar.post("/machines", machine.finish()).status() == 201
    expect staff.registrar.post("/parts", part.finish()).status() == 201
    world.apply(staff, :install(piece, computer))
  }

  world
}

test "each owner's list agrees with a plain model" (steps: Steps) with scenarios {
  with_server(() => {
    owners = Owner.all.map(owner => sign_up(owner.name))
    staff = Staff {
      registrar: hire("rita", "registrar"),
      shop: hire("sam", "shop"),
      engineer: hire("eve", "engineer"),
    }

    var world = set_up(staff)
    for step in steps {
      world.apply(staff, step)
      for owner in Owner.all { expect shown(owners[Int(owner)]) == world.expected(owner) }
    }
  })
}
