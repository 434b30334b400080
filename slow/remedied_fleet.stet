// Reads the list of the largest fleet, on the built server, once 80 bulletins have been remedied on
// every one of its disks. That's 800,000 remedies of 100 parts each.
import ../test/built { enter, hire, start }
import ../test/disks { Affected, Notice }

const machine_count = 10_000

fn main() {
  server = start()
  (ann, shop, engineer) = (enter("/join", "ann"), hire("shop"), hire("engineer"))
  disks.register(hire("registrar"), machine_count, "ann")
  disks.remedy_all(engineer, shop, bulletins: 80, machines: machine_count)
  built.publish(engineer, [`{"serials":{"from":"9","to":"9"}}`])

  (notices, taken) = disks.read_list(ann, limit: 1)
  if notices != [Notice { number: 81, machines: [Affected { serial: "SN-9" }] }] {
    panic("the owner's list is wrong")
  }

  if taken >= 1m { panic("the owner's list took too long") }
  disks.stop(server)
}
