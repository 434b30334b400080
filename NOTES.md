# Notes

## What must always hold
1. I'm shown every bulletin that's open for one of my machines as it's now fitted, and no other. Open
   means in force and not done. Each is listed once, and names each machine once. A campaign has my
   machine open exactly when my list gives that bulletin for it.
2. A bulletin about a part follows that part: out of the machine it left, and into the one it's in.
   A target that also names a model or a range follows its part only among those machines.
3. A part is never in two machines, and it moves when, and only as, a recorded swap says. My machine's
   history shows each swap that put a part into it or took one out once, with the part's id and the
   time. Reading it changes nothing.
4. A replaced bulletin stays in force for exactly the machines that its replacement doesn't cover,
   so a replacement never leaves me with no warning until its own remedy is done.
5. A remedy clears a warning only for the machine and the parts that the shop had before it. Any
   suspect part that's fitted afterwards puts a warning on my list.
6. If I read my list to its end without being told to start again, I've seen exactly the list as it
   stood at one moment, even across a restore.
7. Serial numbers compare by their numeric part, and both ends of a range are in it.
8. The reason that I'm given is true of my machine, and names each part in it that the bulletin's
   own targets suspect.
9. No other customer sees my machines, or can tell that one was registered, sold or repaired, or had
   a remedy. Neither a `next` nor being told to start again tells them anything about my machines.
10. Only engineers publish, only shops record swaps or record and undo remedies, and what they've
    recorded is never lost.
11. If I can join under a name, the registrar can give me a machine by it, and the admin a role.

## Other rules
These are the ones that neither SPEC.md nor README.md gives.

**Members**
- A member has one role, and staff may own machines too. Customers can't claim a machine.
- An admin is added only by ADMIN_NAME and ADMIN_PASSWORD, and each name works once. Even the last
  admin may leave, and it then takes a restart with a new name to get another.
- A member who leaves gives up their machines, which stay registered.

**Machines and parts**
- Labels (serial numbers, models, kinds, batches and part ids) ignore case, and are shown in capitals.
  They have letters, digits, hyphens, underscores and dots: up to 64, or 32 in a serial number. A new
  part's id can't be `.` or `..`.
- A serial number is unique across all models, and a part's id across all kinds. SN-7 and SN-007 are
  different machines, though any range has both or neither. Machines are listed in numeric order.
- Someone else's machine gets 404, whatever its `from`, and even if it was the caller's when a reading
  began.
- A machine's swaps and remedies stay with it when it's sold. Its new owner reads them all, with the
  ids of parts that have since left it, and its old owner reads none.

**Bulletins**
- A range can't end before it starts. If several of a bulletin's ranges hit a machine, its reason gives
  the first.
- If C replaces B and B replaces A, then B still ends A for the machines that B covers. C ends A only
  if it lists A too. Otherwise A stays for a machine that B misses, and comes back beside C if B is
  withdrawn.

**Swaps and remedies**
- Any shop may record a swap or a remedy on any machine, and undo any remedy.
- A swap is refused with 409 unless its parts are recorded where it says. A part that's taken out
  becomes a spare. A swap takes effect when it's recorded, and a wrong one is put right by another.
- A replacement that's done still ends the older bulletin. A remedy counts only for its own bulletin,
  and counts again if that one comes back.
- A remedy gets 409 `not_in_force` if its bulletin doesn't exist or isn't in force for the machine,
  and otherwise 409 `already_done` if it's done. An undone remedy keeps its number, and undoing it
  again changes nothing.

**Pages**
- A reading doesn't expire. A later page gets 409 `list_changed` in just these cases:
  - The list's machines, their models or their parts aren't as they were at the first page, which
    includes a `next` from a list of other machines.
  - A bulletin that covers one of those machines has been published or withdrawn since.
  - A remedy has been recorded or undone on one of them, or a part that a remedy still counted for has
    been out of its machine, even if it's back.
  - A restore has lost the last publication or withdrawal before the first page, whatever machines
    that was for.
  - The `next`, or data that's been restored, is from a release that had no stamps (src/state.stet).
- The first start on data that has no stamps saves one, so it needs room on the disk, and the older
  release then refuses the data.
- An empty `from` gives the first page.
- A campaign's pages aren't a reading. Each is as things stand when it's asked for. An empty `status`
  gets 400.
- A customer's `next` for a machine's swaps isn't the one that staff get. A `from` that isn't the
  caller's own kind of `next` for that machine gets the first page.

**Limits**
- A bulletin has at most 1,000 targets, and replaces at most 100 others. Its title has up to 200
  characters, and its fault and its remedy up to 20,000 each. A body has up to 64 KiB, or 1 MiB for a
  bulletin.
- A page of `/my/bulletins`, a page of a campaign or its counts may take up to five minutes.
- A page of bulletins ends early at about 1 MiB of memory, or at 256 bytes for each of its machines'
  parts and remedies if that's more, up to 256 MiB. For the largest fleet, such a reply is about 90 MB.
- A bulletin's machines are all on one page of an owner's list, though. At the limits that's over
  400 MB, and takes about 2 GB of memory to make.
