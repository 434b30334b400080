// The data that's saved. Its indexes are in indexes.stet, and the rules that every change to it
// follows are in state_rules.stet.
part indexes, state_rules

import server/saved_state { Tx }
import server/store
import ./changes
import ./hardware { Part }
import ./labels { Code, Serial }
import ./reading_proofs { comes_after }
import ./replacements { has_all_replaced }
import ./targets { Target }

// `owner` is a member's id.
pub data Machine { model: Code, owner: Text? }

// Where a part is fitted is recorded here alone, so it can't be in two machines. A spare, or a part
// that has been taken out, is in none. `fitted_after` is the number of the last remedy that the
// machine had before the part went in. No remedy up to that one counts for it.
pub data PartRecord { kind: Code, batch: Code, machine: Serial?, fitted_after: Int = 0 }

pub fn PartRecord.as_part(self, id: Code) -> Part { Part { id, kind: @kind, batch: @batch } }

// One repair of `machine`. `recorded_by` is the id of the shop's member.
pub data Swap {
  machine: Serial,
  removed: Code?,
  installed: Code?,
  donor: Serial?,
  recorded_by: Text,
  at: Moment,
}

pub type Title = Text
  where not it.is_blank() and it.char_count() <= 200, "must have 1 to 200 characters"

pub type Prose = Text
  where not it.is_blank() and it.char_count() <= 20_000, "must have 1 to 20,000 characters"

pub type Targets = List<Target> where 1 <= it.size <= 1_000
pub type Replaced = List<Int> where it.size <= 100

// Bulletins are numbered from 1, in the order that they're published. One is aimed at each machine
// that any of its targets hits. `published_by` is a member's id, and `edition` is the one that
// published it or, once it's withdrawn, withdrew it.
pub data Bulletin {
  title: Title,
  fault: Prose,
  remedy: Prose,
  targets: Targets,
  replaces: Replaced,
  published_by: Text,
  published_at: Moment,
  withdrawn_at: Moment? = none,
  edition: Int = 0,
}

// A bulletin's remedy, as a shop carried it out. Its key is its machine and its number there.
// `model` and `parts` are the machine's model and suspect parts at that moment.
pub data RemedyRecord {
  bulletin: Int,
  model: Code,
  parts: List<Code>,
  recorded_by: Text,
  at: Moment,
  undone_at: Moment? = none,
}

// Random bytes that tell an edition from another with the same number, which there can be once a
// backup has been restored. An id from `tx.new_id()` would also count other people's swaps.
pub type Stamp = List<u8>

pub type State {
  pub machines: store.Table<Serial, Machine, store.InMemory, MachineIndexes> = store.Table(),
  pub parts: store.Table<Code, PartRecord, store.InMemory, PartIndexes> = store.Table(),
  pub swaps: store.Table<Text, Swap, store.InMemory, SwapIndexes> = store.Table(),
  pub bulletins: store.Table<Int, Bulletin, store.InMemory, BulletinIndexes> = store.Table(),
  pub remedies: store.Table<(Serial, Int), RemedyRecord, store.InMemory, RemedyIndexes> =
    store.Table(),

  // Goes up each time that a bulletin is published or withdrawn.
  pub edition: Int = 0,
  pub stamps: store.Table<Int, Stamp> = store.Table(),
}

pub State is store.Tables

pub const database = saved_state.Database<State>.new()
