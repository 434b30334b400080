// Reads the largest fleet's list and campaigns, on the built server, once 80 bulletins have been
// remedied on every one of its disks. That's 800,000 remedies of 100 parts each.
import json { Json }
import web
import ../test/built { enter, hire, start }
import ../test/disks { Affected, Notice }

const machine_count = 10_000

data Followed { serial: Text, status: Text }
data Campaign is Json { machines: List<Followed>, next: Text? }

fn main() {
  server = start()
  (ann, shop, engineer) = (enter("/join", "ann"), hire("shop"), hire("engineer"))
  disks.register(hire("registrar"), machine_count, "ann")
  disks.remedy_all(engineer, shop, bulletins: 80, machines: machine_count)
  built.publish(engineer, [`{"serials":{"from":"9","to":"9"}}`])

  (notices, taken) = disks.read_list(ann, limit: 1)
  if notices != [Notice { number: 81, machines: [Affected { serial: "SN-9" }] }] {
    panic("the owner's list is wrong")
  }

  if taken >= 1m { panic("the owner's list took too long") }

  path: Url = "/bulletins/81/machines?limit=1"
  campaign = json.decode<Campaign>(engineer.request(path, web.Request {}).body)
  if campaign.machines != [Followed { serial: "SN-9", status: "open" }]
      or campaign.next is not none {
    panic("the campaign's list is wrong")
  }

  if built.progress(engineer, 81) != (1, 0) or built.progress(engineer, 80) != (0, machine_count) {
    panic("a campaign's progress is wrong")
  }

  disks.stop(server)
}
