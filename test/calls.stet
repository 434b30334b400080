// The requests that the scripts make of the built server, and as much of each reply as they read.
import json { Json }
import web

pub data Part is Json { id: Text, kind: Text = "DISK", batch: Text = "B7" }

pub data Machine is Json {
  serial: Text,
  model: Text = "ARIA",
  owner: Text? = none,
  parts: List<Part> = [],
}

pub fn register(registrar: web.Client, machine: Machine) {
  _ = registrar.post("/machines", :json(json.encode(machine)))
}

pub data Batch { kind: Text = "DISK", batch: Text = "B7" }
pub data Range { from: Text, to: Text }
pub data Target { model: Text? = none, serials: Range? = none, part: Batch? = none }

pub fn only_serial(number: Int) -> Target {
  Target { serials: Range { from: "{number}", to: "{number}" } }
}

pub data Bulletin is Json {
  title: Text = "Noise",
  fault: Text = "It rattles.",
  remedy: Text = "Fix it.",
  targets: List<Target>,
  replaces: List<Int> = [],
}

pub fn publish(engineer: web.Client, bulletin: Bulletin) {
  _ = engineer.post("/bulletins", :json(json.encode(bulletin)))
}

pub data NewSwap is Json { removed: Text? = none, installed: Text? = none, donor: Text? = none }

pub fn record_swap(shop: web.Client, serial: Str, swap: NewSwap) {
  _ = shop.post("/machines/{serial}/swaps", :json(json.encode(swap)))
}

pub fn record_remedy(shop: web.Client, serial: Str, bulletin: Int) {
  remedy = json.object().put("bulletin", bulletin).finish()
  _ = shop.post("/machines/{serial}/remedies", :json(remedy))
}

// Returns the reply's body, however large it is.
pub fn get(client: web.Client, path: Url) -> List<u8> {
  client.request(path, web.Request { max_body: 1 << 30 }).body
}

// Passes each page of a list to `read`, which returns its `next`. `path` has to have a query.
// Returns how long the replies took to come.
fn read_pages<E>(client: web.Client, path: Url, read: fn([u8]) -> Text? fails E) -> Duration {
  var from = "", taken = 0s
  loop {
    began = Clock.monotonic()
    body = get(client, "{path}&from={from}")
    taken += Clock.monotonic() - began
    from = read(body) else return taken
  }
}

pub data Affected { serial: Text }
pub data Notice { number: Int, machines: List<Affected> }
data NoticesPage is Json { bulletins: List<Notice>, next: Text? }

// Reads the owner's list to its end. Also returns how long the replies took to come.
pub fn read_list(owner: web.Client, limit: Int) -> (List<Notice>, Duration) {
  var notices = List<Notice>()
  taken = read_pages(owner, "/my/bulletins?limit={limit}", body => {
    page = json.decode<NoticesPage>(body)
    notices.extend(page.bulletins)
    page.next
  })

  Log.line("a list of {notices.size} bulletins took {taken}")
  (notices, taken)
}

// Each bulletin's number, and how many machines it's listed for.
pub fn sizes_of(notices: [Notice]) -> List<(Int, Int)> {
  notices.map(notice => (notice.number, notice.machines.size))
}

// Returns the status of the owner's second page, if this part is taken out after the first.
pub fn status_after_swap(
  owner: web.Client,
  limit: Int,
  shop: web.Client,
  serial: Str,
  removed: Str,
) -> Int {
  first = json.decode<NoticesPage>(get(owner, "/my/bulletins?limit={limit}"))
  from = first.next else panic("the owner's list has one page")
  record_swap(shop, serial, NewSwap { removed })
  :response(reply) = owner.send("/my/bulletins?limit={limit}&from={from}", web.Request {})
    else panic("the second page got no reply")
  reply.status
}

pub data Swap { machine: Text, installed: Text?, donor: Text? }
data SwapsPage is Json { swaps: List<Swap>, next: Text? }

pub fn read_history(reader: web.Client, serial: Str) -> List<Swap> {
  var swaps = List<Swap>()
  taken = read_pages(reader, "/machines/{serial}/swaps?limit=200", body => {
    page = json.decode<SwapsPage>(body)
    swaps.extend(page.swaps)
    page.next
  })

  Log.line("reading {swaps.size} swaps took {taken}")
  swaps
}

data Progress is Json { open: Int, done: Int }

// A campaign's counts of open and done machines, from its progress.
pub fn progress(staff: web.Client, number: Int) -> (Int, Int) {
  counts = json.decode<Progress>(get(staff, "/bulletins/{number}/progress"))
  (counts.open, counts.done)
}

pub data Followed { serial: Text, status: Text }
pub data CampaignPage is Json { machines: List<Followed>, next: Text? }

// The same, from all the pages of its list.
pub fn count_listed(staff: web.Client, number: Int, limit: Int) -> (Int, Int) {
  var open = 0, done = 0
  _ = read_pages(staff, "/bulletins/{number}/machines?limit={limit}", body => {
    page = json.decode<CampaignPage>(body)
    open += page.machines.count(machine => machine.status == "open")
    done += page.machines.count(machine => machine.status == "done")
    page.next
  })

  (open, done)
}
