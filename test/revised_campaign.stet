// Follows a campaign on the built server, through the largest fleet, once its bulletin has had 300
// revisions with the most targets that one may have.
import ./built { hire, start, stop }
import ./calls { Batch, Bulletin, Target }
import ./disks

fn main() {
  server = start()
  (shop, engineer) = (hire("shop"), hire("engineer"))
  batches = List.filled_by(1_000, n => "B{n}")
  disks.register(hire("registrar"), 10_000, owner: none, batches: batches)
  targets = batches.map(batch => Target { part: Batch { batch } })
  calls.publish(engineer, Bulletin { targets })
  for older in 1..300 {
    calls.publish(engineer, Bulletin { targets: copy targets, replaces: [older] })
  }

  calls.record_remedy(shop, "SN-0", 300)
  if calls.progress(engineer, 300) != (9_999, 1) { panic("the campaign's progress is wrong") }
  stop(server)
}
