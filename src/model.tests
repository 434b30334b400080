// Runs generated histories on the server and on a plain model of SPEC.md. After every step, it
// compares all that's in each owner's list, each machine's and each campaign, and each machine's
// swaps. Other histories happen between the pages of the first two. The model calls none of the
// server's code.
import json { Json }
import server/scenarios { kill, start, TestClient }
import ./lists { items_of, pages_of }
import ./people { People, try_record }
import ./scenes { back_up, restore, with_server }

// The numbers sort one way as numbers and another as text. The rows are in the order of a reply.
table Computer | serial: Str | number: Int | model: Str {
  nine         | "SN-9"      | 9           | "ARIA"
  ten          | "SN-10"     | 10          | "ARIA"
  eleven       | "Z011"      | 11          | "BRIO"
  hundred      | "SN-100"    | 100         | "BRIO"
}

table Piece | kind: Str | batch: Str {
  fan_a     | "FAN"     | "B1"
  fan_b     | "FAN"     | "B1"
  fan_c     | "FAN"     | "B2"
  disk      | "DISK"    | "B1"
}

type Owner = ann | bo

fn People.client(self, owner: Owner) -> TestClient {
  match owner {
    :ann => @ann
    :bo => @bo
  }
}

data Span { one_end: Computer, other_end: Computer }

fn Span.low(self) -> Int { min(@one_end.number, @other_end.number) }
fn Span.high(self) -> Int { max(@one_end.number, @other_end.number) }

// A model is given as a computer that starts with it, and a batch as a piece that does.
type Aim =
  | model(Computer)
  | range(Span)
  | batch(Piece)
  | range_in_model(Span, Computer)
  | batch_in_model(Piece, Computer)
  | batch_in_range(Piece, Span)
  | all_three(Piece, Span, Computer)

fn Aim.terms(self) -> (Computer?, Span?, Piece?) {
  match self {
    :model(like) => (like, none, none)
    :range(span) => (none, span, none)
    :batch(piece) => (none, none, piece)
    :range_in_model(span, like) => (like, span, none)
    :batch_in_model(piece, like) => (like, none, piece)
    :batch_in_range(piece, span) => (none, span, piece)
    :all_three(piece, span, like) => (like, span, piece)
  }
}

// Bulletins are picked by counting back from the newest, so that most picks find one.
type Back = Int where 0 <= it <= 2

type Step =
  | publish(Aim)
  | replace(Back, Aim)
  | replace_two(Back, Aim, Aim)
  | withdraw(Back)
  | install(Piece, Computer)
  | remove(Piece)
  | exchange(Piece, Piece)
  | sell(Computer, Owner)
  | correct_part(Piece, Piece)
  | correct_model(Computer, Computer)
  | remedy(Back)
  | remedy_all(Computer)
  | undo(Back)
  | crash

type Steps = List<Step> where it.size <= 20

data Published { title: Text, aims: List<Aim>, replaces: List<Int>, is_withdrawn: Bool = false }

// `taken_out` has each piece that has left the computer since.
data Remedied {
  computer: Computer,
  number: Int,
  bulletin: Int,
  model: Text,
  pieces: List<Piece>,
  taken_out: List<Piece> = [],
  is_undone: Bool = false,
}

data Swapped is Json {
  machine: Text,
  removed: Text?,
  installed: Text?,
  donor: Text?,
  recorded_by: Text,
  at: Text,
}

// A swap as one computer had it, and as it was recorded. `other` is its other computer, if any.
data Visit { computer: Computer, other: Computer?, own_side: Swapped, whole: Swapped }

// `owners` and `models` are by Computer, `places` and `batches` by Piece, and `bulletins` by
// number, counting from 1. `restores` goes in each title, since a number can be given out again.
data World {
  owners: List<Owner>,
  models: List<Computer> = [:nine, :ten, :eleven, :hundred],
  places: List<Computer?>,
  batches: List<Piece> = [:fan_a, :fan_b, :fan_c, :disk],
  bulletins: List<Published> = [],
  remedies: List<Remedied> = [],
  visits: List<Visit> = [],
  restores: Int = 0,
}

// The pieces in this computer that are from this batch.
fn World.pieces_from(self, like: Piece, computer: Computer) -> List<Piece> {
  Piece.all.filter(piece => {
    made = @batches[Int(piece)]
    @places[Int(piece)] == some(computer) and made.kind == like.kind and made.batch == like.batch
  })
}

fn World.is_aimed(self, aim: Aim, computer: Computer) -> Bool {
  (model, range, batch) = aim.terms()
  if model is some(like) and like.model != @models[Int(computer)].model { return false }
  if range is some(span) and not (span.low() <= computer.number <= span.high()) { return false }
  if batch is some(piece) and @pieces_from(piece, computer).is_empty() { return false }
  true
}

fn World.covers(self, bulletin: Published, computer: Computer) -> Bool {
  not bulletin.is_withdrawn and bulletin.aims.any(aim => @is_aimed(aim, computer))
}

fn World.is_in_force(self, number: Int, computer: Computer) -> Bool {
  is_replaced = @bulletins.any(other => other.replaces.has(number) and @covers(other, computer))
  @covers(@bulletins[number - 1], computer) and not is_replaced
}

fn World.is_suspect(self, piece: Piece, number: Int, computer: Computer) -> Bool {
  bulletin = @bulletins[number - 1]
  is_named = bulletin.aims.any(aim => {
    @is_aimed(aim, computer)
      and aim.terms().2 is some(like)
      and @pieces_from(like, computer).has(piece)
  })

  (is_named and not bulletin.is_withdrawn)
    or bulletin.replaces.any(older => @is_suspect(piece, older, computer))
}

fn World.suspects(self, number: Int, computer: Computer) -> List<Piece> {
  Piece.all.filter(piece => @is_suspect(piece, number, computer))
}

fn World.is_done(self, number: Int, computer: Computer) -> Bool {
  @remedies.any(remedy => {
    remedy.computer == computer
      and remedy.bulletin == number
      and not remedy.is_undone
      and remedy.model == @models[Int(computer)].model
      and @suspects(number, computer)
        .all(one => remedy.pieces.has(one) and not remedy.taken_out.has(one))
  })
}

data Ends { from: Text, to: Text }
data Suspect { id: Text, kind: Text, batch: Text }
data Matched { model: Text? = none, serials: Ends? = none, parts: List<Suspect> = [] }
data Affected { serial: Text, model: Text, reason: Text, matched: Matched }

data Notice is Json {
  number: Int,
  title: Text,
  fault: Text,
  remedy: Text,
  machines: List<Affected>,
}

data Page is Json { bulletins: List<Notice>, next: Text? }

fn World.affected(self, bulletin: Published, computer: Computer) -> Affected {
  model = @models[Int(computer)].model
  hits = bulletin.aims.filter(aim => @is_aimed(aim, computer)).map(aim => aim.terms())
  var matched = Matched {}, sentences = List<Text>()
  if hits.any(((like, _, _)) => like is not none) {
    matched.model = "{model}"
    sentences.push("Its model is {model}.")
  }

  spans = hits.filter_map(((_, range, _)) => range)
  if spans.first() is some(span) {
    matched.serials = Ends { from: "SN-{span.low()}", to: "SN-{span.high()}" }
    sentences.push("Its serial number is in the range SN-{span.low()} to SN-{span.high()}.")
  }

  suspects =
    hits.filter_map(((_, _, batch)) => batch).flat_map(like => @pieces_from(like, computer))
  for piece in Piece.all.filter(one => suspects.has(one)).sorted_by(one => one.name) {
    (id, made) = (piece.name.upper_ascii(), @batches[Int(piece)])
    matched.parts.push(Suspect { id, kind: made.kind, batch: made.batch })
    sentences.push("It has {made.kind} {id}, from batch {made.batch}.")
  }

  Affected { serial: computer.serial, model, reason: sentences.join(" "), matched }
}

fn World.expected(self, computers: [Computer]) -> List<Notice> {
  var notices = List<Notice>()
  for at, bulletin in reverse @bulletins {
    number = at + 1
    open = computers.filter(one => @is_in_force(number, one) and not @is_done(number, one))
    if open.is_empty() { continue }
    machines = open.map(computer => @affected(bulletin, computer))
    notices.push(Notice {
      number,
      title: bulletin.title,
      fault: "F{number}",
      remedy: "R{number}",
      machines,
    })
  }

  notices
}

fn listed(client: TestClient, path: Str) -> List<Notice> {
  items_of<Notice>(client, "{path}?limit=2", "bulletins")
}

fn World.compare(self, owner: Owner, client: TestClient) {
  owned = Computer.all.filter(computer => @owners[Int(computer)] == owner)
  expect listed(client, "/my/bulletins") == @expected(owned)
  for computer in Computer.all {
    path = "/machines/{computer.serial}/bulletins"
    if owned.has(computer) {
      expect listed(client, path) == @expected([computer])
      expect swaps_read(client, computer) == @history(computer, owned)
    } else {
      expect client.get(path).status() == 404
      expect client.get("/machines/{computer.serial}/swaps").status() == 404
    }
  }
}

// A computer's swaps, for a reader who may see just the computers in `visible`.
fn World.history(self, computer: Computer, visible: [Computer]) -> List<Swapped> {
  @visits.filter(visit => visit.computer == computer).reversed().map(visit => {
    if visit.other is some(other) and visible.has(other) { visit.whole } else { visit.own_side }
  })
}

fn swaps_read(client: TestClient, computer: Computer) -> List<Swapped> {
  pages = pages_of<Swapped>(client, "/machines/{computer.serial}/swaps?limit=2", "swaps")
  expect pages[..pages.size - 1].all(page => page.size == 2)
  pages.join([])
}

data Followed is Json { serial: Text, model: Text, reason: Text, matched: Matched, status: Text }

fn followed(client: TestClient, number: Int, query: Str) -> List<Followed> {
  items_of<Followed>(client, "/bulletins/{number}/machines?{query}", "machines")
}

fn World.compare_campaign(self, number: Int, client: TestClient) {
  expected = Computer.all.filter(one => @is_in_force(number, one)).map(computer => {
    Affected { serial, model, reason, matched } = @affected(@bulletins[number - 1], computer)
    status = if @is_done(number, computer) { "done" } else { "open" }
    Followed { serial, model, reason, matched, status }
  })

  expect followed(client, number, "limit=2") == expected
  progress = client.get("/bulletins/{number}/progress")
  for status in ["open", "done"] {
    kept = expected.filter(machine => machine.status == status)
    expect followed(client, number, "status={status}") == kept
    expect progress.int_at(status) == kept.size
  }
}

fn World.picks(self, backs: [Int]) -> List<Int> {
  backs.map(back => @bulletins.size - back).filter(number => number >= 1)
}

fn target_json(aim: Aim) -> Text {
  (model, range, batch) = aim.terms()
  var target = json.object()
  if model is some(like) { target = target.put("model", like.model) }
  if range is some(span) {
    ends = json.object().put("from", "SN-{span.low()}").put("to", "SN-{span.high()}")
    target = target.object("serials", ends)
  }

  if batch is some(piece) {
    target = target.object("part", json.object().put("kind", piece.kind).put("batch", piece.batch))
  }

  target.finish()
}

fn World.publish(edit self, people: People, take aims: List<Aim>, backs: [Int]) {
  replaces = @picks(backs)
  number = @bulletins.size + 1
  title = "T{number}.{@restores}"
  body = `{"title":"$","fault":"F#","remedy":"R#","targets":[@],"replaces":%}`
    .replace("$", title)
    .replace("#", "{number}")
    .replace("@", aims.map(aim => target_json(aim)).join(","))
    .replace("%", json.encode(replaces))
  expect people.engineer.post("/bulletins", body).int_at("number") == number
  @bulletins.push(Published { title, aims, replaces })
}

fn World.remedy(edit self, people: People, bulletin: Int, computer: Computer) {
  reply = try_record(people.shop, bulletin, computer.serial)
  if not @is_in_force(bulletin, computer) {
    expect reply.status() == 409 and reply.text_at("error") == "not_in_force"
  } else if @is_done(bulletin, computer) {
    expect reply.status() == 409 and reply.text_at("error") == "already_done"
  } else {
    number = @remedies.count(remedy => remedy.computer == computer) + 1
    pieces = @suspects(bulletin, computer)
    expect reply.status() == 201 and reply.int_at("number") == number
    expect reply.json_at("parts") == json.encode(pieces.map(one => one.name.upper_ascii()).sorted())
    @remedies.push(Remedied {
      computer,
      number,
      bulletin,
      model: @models[Int(computer)].model,
      pieces,
    })
  }
}

fn World.move(edit self, piece: Piece, place: Computer?) {
  source = @places[Int(piece)]
  for edit remedy in @remedies {
    if source == some(remedy.computer) and source != place { remedy.taken_out.push(piece) }
  }

  @places[Int(piece)] = place
}

fn World.swap(edit self, people: People, computer: Computer, removed: Piece?, installed: Piece?) {
  donor: Computer? = if installed is some(piece) { @places[Int(piece)] } else { none }
  var body = json.object()
  if removed is some(piece) { body = body.put("removed", piece.name) }
  if installed is some(piece) { body = body.put("installed", piece.name) }
  if donor is some(source) { body = body.put("donor", source.serial) }
  reply = people.shop.post("/machines/{computer.serial}/swaps", body.finish())
  expect reply.status() == if donor == some(computer) { 400 } else { 201 }
  if donor == some(computer) { return }

  if removed is some(piece) { @move(piece, none) }
  if installed is some(piece) { @move(piece, computer) }
  own_side = Swapped {
    machine: computer.serial,
    removed: removed.map(piece => piece.name.upper_ascii()),
    installed: installed.map(piece => piece.name.upper_ascii()),
    donor: none,
    recorded_by: reply.text_at("recorded_by"),
    at: reply.text_at("at"),
  }

  whole = Swapped { ..own_side, donor: donor.map(source => "{source.serial}") }
  @visits.push(Visit { computer, other: donor, own_side, whole })
  if donor is some(source) {
    loss = Swapped { ..own_side, machine: source.serial, removed: whole.installed, installed: none }
    @visits.push(Visit { computer: source, other: computer, own_side: loss, whole })
  }
}

fn World.apply(edit self, people: People, step: Step) {
  match step {
    :publish(aim) => @publish(people, [aim], [])
    :replace(back, aim) => @publish(people, [aim], [back])
    :replace_two(back, first, second) => @publish(people, [first, second], [back, back + 1])
    :withdraw(back) => for number in @picks([back]) {
      people.withdraw(number)
      @bulletins[number - 1].is_withdrawn = true
    }
    :install(piece, computer) => @swap(people, computer, none, piece)
    :remove(piece) => if @places[Int(piece)] is some(computer) {
      @swap(people, computer, piece, none)
    }
    :exchange(removed, installed) => if @places[Int(removed)] is some(computer) {
      @swap(people, computer, removed, installed)
    }
    :sell(computer, owner) => {
      people.sell(computer.serial, owner.name)
      @owners[Int(computer)] = owner
    }
    :correct_part(piece, like) => {
      people.correct_part(piece.name, like.kind, like.batch)
      @batches[Int(piece)] = like
    }
    :correct_model(computer, like) => {
      people.change(computer.serial, json.object().put("model", like.model).finish())
      @models[Int(computer)] = like
    }
    :remedy(back) => for number in @picks([back]) {
      for computer in Computer.all { @remedy(people, number, computer) }
    }
    :remedy_all(computer) => for number in 1..=@bulletins.size { @remedy(people, number, computer) }
    :undo(back) => if back < @remedies.size {
      edit remedy = @remedies[@remedies.size - 1 - back]
      people.undo(remedy.computer.serial, remedy.number)
      remedy.is_undone = true
    }
    :crash => {
      kill()
      start([])
    }
  }
}

// Ann owns every computer but the last, and each has one piece.
fn set_up(people: People) -> World {
  var world = World { owners: [:ann, :ann, :ann, :bo], places: [none, none, none, none] }
  for at, computer in Computer.all {
    piece = Piece.all[at]
    people.register(computer.serial, computer.model, world.owners[at].name)
    people.add_spare(piece.name, piece.kind, piece.batch)
    world.apply(people, :install(piece, computer))
  }

  world
}

fn play(steps: [Step]) {
  with_server(() => {
    people = People()
    var world = set_up(people)
    for step in steps {
      world.apply(people, step)
      for owner in Owner.all { world.compare(owner, people.client(owner)) }
      for number in 1..=world.bulletins.size { world.compare_campaign(number, people.engineer) }
    }

    for computer in Computer.all {
      expect swaps_read(people.engineer, computer) == world.history(computer, Computer.all)
    }
  })
}

test "each owner's and each machine's list agrees with a plain model" (steps: Steps)
    with scenarios {
  set_time_limit(120s)
  play(steps)
}

// A generated history seldom has a remedy, and then a change to one of its parts.
test "they agree after every machine has had its remedies" (steps: GapSteps, more: GapSteps)
    with scenarios {
  set_time_limit(120s)
  remedied: List<Step> = [
    :publish(:batch(:fan_a)),
    :publish(:batch(:disk)),
    :replace_two(0, :model(:nine), :batch(:fan_c)),
    :remedy(0),
    :remedy(1),
  ]

  play(remedied + steps + more)
}

// A generated history seldom has narrow targets that hit, and then a correction that matters to
// them.
test "corrections take machines in and out of narrow targets" with scenarios {
  (low, all) =
    (Span { one_end: :nine, other_end: :ten }, Span { one_end: :nine, other_end: :hundred })
  play([
    :publish(:range_in_model(all, :nine)),
    :publish(:batch_in_range(:fan_c, low)),
    :replace_two(0, :all_three(:fan_a, low, :eleven), :batch_in_range(:disk, all)),
    :correct_model(:ten, :eleven),
    :correct_part(:fan_a, :fan_c),
    :install(:disk, :ten),
    :correct_part(:fan_b, :disk),
    :sell(:ten, :bo),
    :withdraw(0),
  ])
}

// A reading that isn't over. `computer` is the machine whose list it is, or none for the owner's.
// `list` is that list as it stood at the first page, and `seen` counts the bulletins before `from`.
data Reading {
  owner: Owner,
  computer: Computer?,
  list: List<Notice>,
  seen: Int = 0,
  from: Text = "",
  may_end: Bool = false,
}

fn World.computers_of(self, owner: Owner, only: Computer?) -> List<Computer> {
  Computer.all.filter(computer => {
    @owners[Int(computer)] == owner and (only is none or only == some(computer))
  })
}

// All that a reading may be ended for: each of its machines, that machine's parts and
// remedies, and the bulletins that cover it.
fn World.concerning(self, reading: Reading) -> List<Text> {
  var facts = List<Text>()
  for computer in @computers_of(reading.owner, reading.computer) {
    facts.push("{computer.serial} is a {@models[Int(computer)].model}")
    for piece in Piece.all.filter(one => @places[Int(one)] == some(computer)) {
      made = @batches[Int(piece)]
      facts.push("it has {piece.name}, a {made.kind} from {made.batch}")
    }

    for remedy in @remedies.filter(one => one.computer == computer) {
      facts.push("its remedy {remedy.number} is undone: {remedy.is_undone}")
    }

    for at, bulletin in @bulletins {
      if @covers(bulletin, computer) { facts.push("it's covered by {at + 1}") }
    }
  }

  facts
}

// Asks for the reading's next page, and returns false if that's refused. A reading stays at its
// last page, so that it's asked for again after later changes.
fn World.read_on(self, edit reading: Reading, client: TestClient, limit: Int) -> Bool {
  computers = @computers_of(reading.owner, reading.computer)
  path = reading.computer.map(one => "/machines/{one.serial}/bulletins") else "/my/bulletins"
  reply = client.get("{path}?limit={limit}&from={reading.from}")
  if reading.computer is not none and computers.is_empty() {
    expect reply.status() == 404
    return false
  }

  if reply.status() == 409 {
    expect reading.may_end and reply.text_at("error") == "list_changed"
    return false
  }

  expect reply.status() == 200 and @expected(computers) == reading.list
  page = json.decode<Page>(reply.body)
  rest = reading.list[reading.seen..]
  expect page.bulletins == rest.first_items(limit) and (page.next is none) == (rest.size <= limit)
  if page.next is some(next) {
    reading.seen += limit
    reading.from = next
  }

  true
}

// Begins a reading of each list that has more than one bulletin.
fn World.begin_readings(self, people: People) -> List<Reading> {
  var readings = List<Reading>()
  lists: List<(Owner, Computer?)> = [(:ann, none), (:bo, none)]
  for (owner, computer) in lists + Computer.all.map(one => (@owners[Int(one)], some(one))) {
    var reading = Reading { owner, computer, list: @expected(@computers_of(owner, computer)) }
    if reading.list.size <= 1 { continue }
    expect @read_on(edit reading, people.client(owner), limit: 1)
    readings.push(reading)
  }

  readings
}

// What happens between two pages, and the limit of the second.
data Gap { steps: GapSteps, limit: GapLimit }
type GapSteps = List<Step> where 1 <= it.size <= 3
type GapLimit = Int where 1 <= it <= 2
type Gaps = List<Gap> where it.size <= 8

test "a reading gives its list as it stood at the first page, or ends for a change to that list" (
  gaps: Gaps,
) with scenarios {
  set_time_limit(120s)
  with_server(() => {
    people = People()
    var world = set_up(people), readings = List<Reading>()
    for like in Computer.all { world.apply(people, :publish(:model(like))) }
    for like in Piece.all { world.apply(people, :publish(:batch(like))) }
    for gap in gaps {
      readings.append(world.begin_readings(people))
      for step in gap.steps {
        before = copy world
        world.apply(people, step)
        for edit reading in readings {
          if world.concerning(reading) != before.concerning(reading) { reading.may_end = true }
        }
      }

      var going_on = List<Reading>()
      for edit reading in readings {
        client = people.client(reading.owner)
        if world.read_on(edit reading, client, gap.limit) { going_on.push(reading) }
      }

      readings = going_on
    }
  })
}

// Begins readings once `lost` has followed a backup, and then restores that. Each reading is tried
// straight away, and again after each step of `since`. It may be refused, but any page that it's
// given has to be from a list that's the same as at its first.
fn play_restore(lost: [Step], since: [Step]) {
  with_server(() => {
    people = People()
    var world = set_up(people)
    for like in Piece.all { world.apply(people, :publish(:batch(like))) }
    (backup, backed_up) = (back_up(), copy world)
    for step in lost { world.apply(people, step) }
    var readings = world.begin_readings(people).map(one => Reading { ..one, may_end: true })

    restore(backup)
    world = World { ..backed_up, restores: 1 }
    for done in 0..=since.size {
      if done > 0 { world.apply(people, since[done - 1]) }
      for edit reading in readings {
        _ = world.read_on(edit reading, people.client(reading.owner), limit: 1)
      }
    }
  })
}

test "across a restore, a reading gives its list as it stood at the first page, or ends" (
  lost: GapSteps,
  since: GapSteps,
) with scenarios {
  set_time_limit(120s)
  play_restore(lost, since)
}

// A generated history seldom loses one change, and then makes another that's much like it.
test "so it does when one change takes another's place" with scenarios {
  set_time_limit(120s)
  changes: List<Step> = [
    :publish(:model(:nine)),
    :publish(:model(:eleven)),
    :replace(0, :range(Span { one_end: :nine, other_end: :hundred })),
    :withdraw(1),
    :withdraw(2),
    :remedy(1),
    :remedy(2),
  ]

  play_restore([each(changes)], [each(changes)])
}
