// Follows campaigns on the built server, through 1,000 large machines that have had 54 remedies
// each.
import ./built { hire, progress, start }
import ./disks

fn main() {
  server = start()
  (registrar, shop, engineer) = (hire("registrar"), hire("shop"), hire("engineer"))
  disks.register(registrar, 1_000, owner: none)
  _ = registrar.post("/machines", :json(`{"serial":"SN-5047","model":"BRIO"}`))
  disks.remedy_all(engineer, shop, bulletins: 54, machines: 1_000)
  built.publish(engineer, [`{"model":"BRIO"}`])
  if progress(engineer, 55) != (1, 0) { panic("the BRIOs' progress is wrong") }
  if progress(engineer, 54) != (0, 1_000) { panic("the disks' progress is wrong") }

  for swap in [`{"removed":"DISK-000009-042"}`, `{"installed":"DISK-000009-042"}`] {
    _ = shop.post("/machines/SN-9/swaps", :json(swap))
  }

  if progress(engineer, 54) != (1, 999) { panic("a remedy outlasted a swap") }
  disks.stop(server)
}
