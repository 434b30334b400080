// The routes by which engineers publish bulletins, and staff read them all.
import error
import json { Json }
import server/http { Created, Reply, Request, Response, Staff }
import server/verbs { Verbs }
import ./access
import ./editions
import ./paging { Paging }
import ./state { Bulletin, database, Prose, Replaced, Targets, Title }

pub fn add_routes(edit router: http.Router<Text>) {
  router.with(http.Options { max_body: 1 << 20 }, group => group.write("POST /bulletins", publish))
  router.write("POST /bulletins/:number/withdraw", withdraw)
  router.read("GET /bulletins", list)
  router.read("GET /bulletins/:number", show)
}

data BulletinResponse {
  number: Int,
  title: Text,
  fault: Text,
  remedy: Text,
  targets: Targets,
  replaces: List<Int>,
  published_at: Moment,
  withdrawn_at: Moment?,
}

BulletinResponse is Json { writes_null = true }

fn describe(number: Int, bulletin: Bulletin) -> BulletinResponse {
  Bulletin { title, fault, remedy, targets, replaces, published_at, withdrawn_at, .. } = bulletin
  BulletinResponse { number, title, fault, remedy, targets, replaces, published_at, withdrawn_at }
}

data NewBulletin is Json {
  title: Title,
  fault: Prose,
  remedy: Prose,
  targets: Targets,
  replaces: Replaced = [],
}

fn publish(caller: Staff<Text>, request: Request, new: NewBulletin) -> Response {
  database.write(request, caller, (state, tx) => {
    access.permit(tx.role, :publish)
    NewBulletin { title, fault, remedy, targets, replaces } = new

    // People quote these numbers, and guessing one gives nothing away.
    number = state.bulletins.size() + 1
    for older in replaces {
      error.check(
        older < number and state.bulletins.has(older),
        "There's no bulletin {older} to replace.",
      )
    }

    bulletin = Bulletin {
      title,
      fault,
      remedy,
      targets,
      replaces,
      published_by: tx.user_id,
      published_at: tx.now,
      edition: editions.new_edition(edit state),
    }

    state.bulletins.insert(number, bulletin)
    Created(describe(number, bulletin)).respond()
  })
}

// A bulletin that was aimed too widely can't be put right by a replacement, which ends it only
// where the replacement itself applies.
fn withdraw(caller: Staff<Text>, request: Request, number: Int) -> Response {
  database.write(request, caller, (state, tx) => {
    access.permit(tx.role, :publish)
    var bulletin = error.found(state.bulletins.get(number))
    if bulletin.withdrawn_at is none {
      bulletin.withdrawn_at = tx.now
      bulletin.edition = editions.new_edition(edit state)
      state.bulletins.put(number, bulletin)
    }

    http.json_of(200, describe(number, bulletin))
  })
}

fn show(_: Staff<Text>, number: Int) -> BulletinResponse {
  describe(number, error.found(database.state().bulletins.get(number)))
}

data BulletinsResponse { bulletins: List<BulletinResponse>, next: Text? }
BulletinsResponse is Json { writes_null = true }

fn list(_: Staff<Text>, request: Request, wanted: Paging) -> BulletinsResponse {
  database.read(request, state => {
    newest_first = state.bulletins.all().reversed()
    page =
      newest_first.page(wanted.from, wanted.limit, (number, bulletin) => describe(number, bulletin))
    BulletinsResponse { bulletins: page.items, next: page.next }
  })
}
