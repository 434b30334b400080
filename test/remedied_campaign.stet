// Follows campaigns on the built server, through 1,000 large machines that have had 54 remedies
// each.
import ./built { hire, start, stop }
import ./calls { Bulletin, Machine, NewSwap, progress, Target }
import ./disks

fn main() {
  server = start()
  (registrar, shop, engineer) = (hire("registrar"), hire("shop"), hire("engineer"))
  disks.register(registrar, 1_000, owner: none)
  calls.register(registrar, Machine { serial: "SN-5047", model: "BRIO" })
  disks.remedy_all(engineer, shop, bulletins: 54, machines: 1_000)
  calls.publish(engineer, Bulletin { targets: [Target { model: "BRIO" }] })
  if progress(engineer, 55) != (1, 0) { panic("the BRIOs' progress is wrong") }
  if progress(engineer, 54) != (0, 1_000) { panic("the disks' progress is wrong") }

  calls.record_swap(shop, "SN-9", NewSwap { removed: "DISK-000009-042" })
  calls.record_swap(shop, "SN-9", NewSwap { installed: "DISK-000009-042" })
  if progress(engineer, 54) != (1, 999) { panic("a remedy outlasted a swap") }
  stop(server)
}
