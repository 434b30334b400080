// Reads the largest fleet's list and campaigns, on the built server, once 80 bulletins have been
// remedied on every one of its disks. That's 800,000 remedies of 100 parts each.
import json
import ../test/built { enter, hire, start, stop }
import ../test/calls { Affected, Bulletin, CampaignPage, Followed, Notice }
import ../test/disks

const machine_count = 10_000

fn main() {
  server = start()
  (ann, shop, engineer) = (enter("/join", "ann"), hire("shop"), hire("engineer"))
  disks.register(hire("registrar"), machine_count, "ann")
  disks.remedy_all(engineer, shop, bulletins: 80, machines: machine_count)
  calls.publish(engineer, Bulletin { targets: [calls.only_serial(9)] })

  (notices, taken) = calls.read_list(ann, limit: 1)
  if notices != [Notice { number: 81, machines: [Affected { serial: "SN-9" }] }] {
    panic("the owner's list is wrong")
  }

  if taken >= 1m { panic("the owner's list took too long") }

  campaign = json.decode<CampaignPage>(calls.get(engineer, "/bulletins/81/machines?limit=1"))
  if campaign.machines != [Followed { serial: "SN-9", status: "open" }]
      or campaign.next is not none {
    panic("the campaign's list is wrong")
  }

  if calls.progress(engineer, 81) != (1, 0) or calls.progress(engineer, 80) != (0, machine_count) {
    panic("a campaign's progress is wrong")
  }

  stop(server)
}
