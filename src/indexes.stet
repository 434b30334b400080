// How rows are found by something other than their key. Any release may add or drop an index.
part of state

pub data MachineIndexes { owner: store.Index<Text> }

pub MachineIndexes is store.Indexes<Serial, Machine> {
  fn add_keys(edit self, _serial: Serial, machine: Machine) {
    if machine.owner is some(id) { @owner.add(id) }
  }
}

pub data PartIndexes { machine: store.Index<Serial> }

pub PartIndexes is store.Indexes<Code, PartRecord> {
  fn add_keys(edit self, _id: Code, part: PartRecord) {
    if part.machine is some(serial) { @machine.add(serial) }
  }
}

pub data SwapIndexes { machine: store.Index<Serial> }

pub SwapIndexes is store.Indexes<Text, Swap> {
  fn add_keys(edit self, _id: Text, swap: Swap) {
    claim every serial: Serial {
      @machine.has(serial)
        == ((old @machine).has(serial) or swap.machine == serial or swap.donor == some(serial))
    }

    @machine.add(swap.machine)
    if swap.donor is some(serial) { @machine.add(serial) }
  }
}

pub data BulletinIndexes { replaces: store.Index<Int>, edition: store.Index<Int> }

pub BulletinIndexes is store.Indexes<Int, Bulletin> {
  fn add_keys(edit self, _number: Int, bulletin: Bulletin) {
    claim every older: Int {
      @replaces.has(older) == ((old @replaces).has(older) or bulletin.replaces.has(older))
    }

    claim every key: Int {
      @edition.has(key) == ((old @edition).has(key) or key == bulletin.edition)
    }

    for older in bulletin.replaces { @replaces.add(older) }
    @edition.add(bulletin.edition)
  }
}

// `standing` finds the remedies that haven't been undone, by their machine and their bulletin.
pub data RemedyIndexes { standing: store.Index<(Serial, Int)> }

pub RemedyIndexes is store.Indexes<(Serial, Int), RemedyRecord> {
  fn add_keys(edit self, key: (Serial, Int), remedy: RemedyRecord) {
    if remedy.undone_at is none { @standing.add((key.0, remedy.bulletin)) }
  }
}
