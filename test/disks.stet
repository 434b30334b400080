// Fills the built server with large machines, and with bulletins about their disks.
import tasks
import web
import ./calls { Batch, Bulletin, Machine, Part, Target }

// Registers ARIAs from the serial number `first` on. Their disks take the batches in turn.
pub fn register(
  registrar: web.Client,
  count: Int,
  owner: Text?,
  batches: [Text] = ["B7"],
  disks_each: Int = 100,
  first: Int = 0,
) {
  _ = tasks.map_index(count, 16, done => {
    n = first + done
    parts = List.filled_by(disks_each, i => Part {
      id: "DISK-{n.zero_pad(6)}-{i.zero_pad(3)}",
      batch: batches[(n * disks_each + i) % batches.size],
    })

    calls.register(registrar, Machine { serial: "SN-{n}", owner, parts })
  })
}

// Publishes disk bulletins from number 1 on, and records each one's remedy on every machine.
pub fn remedy_all(engineer: web.Client, shop: web.Client, bulletins: Int, machines: Int) {
  for number in 1..=bulletins {
    calls.publish(engineer, Bulletin { targets: [Target { part: Batch {} }] })
    _ = tasks.map_index(machines, 64, n => calls.record_remedy(shop, "SN-{n}", number))
  }
}
