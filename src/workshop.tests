// The scene that the tests of remedies, campaigns and histories start from.
import ./people { People }
import ./samples { aria }

// Ann owns the ARIAs SN-9 and SN-10, Bo the BRIO SN-11, and nobody the ARIA SN-12. SN-9 has the
// disks D1, from batch B7, and D3, from B8. D2 is a spare disk from B7. Bulletin 1 is aimed at the
// model ARIA, and bulletin 2 at the disks from B7.
pub fn set_up() -> People {
  people = People()
  people.register("SN-9", "ARIA", "ann", [("D1", "DISK", "B7"), ("D3", "DISK", "B8")])
  people.register("SN-10", "ARIA", "ann")
  people.register("SN-11", "BRIO", "bo")
  people.register("SN-12", "ARIA")
  people.add_spare("D2", "DISK", "B7")
  people.publish(aria)
  people.publish(`[{"part":{"kind":"DISK","batch":"B7"}}]`)
  people
}
