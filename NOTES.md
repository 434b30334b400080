# Notes

## What must always hold
1. I'm shown every bulletin that's open for one of my machines as it's now fitted, and no other. Open
   means in force and not done. Each is listed once, and names each machine once.
2. A bulletin about a part follows that part: out of the machine it left, and into the one it's in.
   A target that also names a model or a range follows its part only among those machines.
   A part is never in two machines, and it moves when, and only as, a recorded swap says.
3. A replaced bulletin stays in force for exactly the machines that its replacement doesn't cover,
   so a replacement never leaves me with no warning until its own remedy is done. If I read my list
   to its end without being told to start again, I've seen exactly the list as it stood at one moment,
   even across a restore.
4. Serial numbers compare by their numeric part, and both ends of a range are in it.
5. The reason that I'm given is true of my machine, and names each part in it that the bulletin's
   own targets suspect.
6. No other customer sees my machines, or can tell that one was registered, sold or repaired, or had
   a remedy. Neither a `next` nor being told to start again tells them anything about my machines.
7. Only engineers publish, only shops move parts or record and undo remedies, and what they've
   recorded is never lost.
8. A remedy clears a warning only for the machine and the parts that the shop had before it. Any
   suspect part that's fitted afterwards puts a warning on my list.
9. A campaign has my machine open exactly when my list gives that bulletin for it.
10. Each time that a swap has put a part into my machine or taken one out, my machine's history shows
    it once, with the part's id and the time.
11. Reading my history changes nothing, and only a shop can add to it.
12. If I can join under a name, the registrar can give me a machine by it, and the admin a role.

## Other rules
- Labels (serial numbers, models, kinds, batches and part ids) ignore case, and are shown in capitals.
  They have letters, digits, hyphens, underscores and dots: up to 64, or 32 in a serial number. A new
  part's id can't be `.` or `..`.
- A serial number is unique across all models, and a part's id across all kinds. SN-7 and SN-007 are
  different machines, though any range has both or neither. Machines are listed in numeric order.
- A serial number has exactly one run of digits, which is its numeric part. A range ignores the rest.
- A serial number can't be corrected. The registrar registers the right one, and a shop moves the
  parts over. The wrong one stays taken, though its model and owner can change.
- The maker's registrar says who owns a machine, and customers can't claim one. Anyone may join under
  a free name, so a registrar has to know whose name it is.
- A range can't end before it starts.
- A replacement ends the older bulletin for the whole machine, even if it names only one of two
  suspect parts.
- A replacement covers a machine as it's now fitted, so a swap can bring the older bulletin back.
- A replacement still counts where it has been replaced in its turn. If C replaces B and B replaces A,
  then C doesn't end A for a machine that B misses, unless C lists A too.
- A withdrawn bulletin covers nothing, so what it replaced comes back, unless another replacement of
  that one covers the machine. If C replaces B, B replaces A and B is withdrawn, then A comes back
  beside C, unless C lists A too.
- A reading of `/my/bulletins` or `/machines/:serial/bulletins` is a first page and the pages that
  `next` leads to. A later page gets 409 `list_changed` if the list's machines, their models or their
  parts aren't as they were at the first page, or if a bulletin that covers one of them has been
  published or withdrawn since. So it does if a remedy has been recorded or undone on one of them, or
  if a part that a remedy still counted for has been out of its machine, even if it's back. So it
  does if a restore has lost the last publication or withdrawal before its first page, whatever
  machines that was for. Nothing else ends a reading, and it doesn't expire.
- A restore to data from a release that had no stamps (src/state.stet) ends every reading, and a
  `next` from such a release gets 409. The first start on such data saves a stamp, so it needs room on
  the disk, and that release then refuses the data.
- On those two lists, a `from` that hasn't the form of a `next` gets 400, and an empty one gives the
  first page. A `next` from a list of other machines gets 409.
- A bulletin that's in force for a machine is done if one of that machine's remedies for it meets all
  of these: it hasn't been undone, the machine has the model that it had then, and each of the
  machine's present suspect parts is in its `parts` and hasn't been out of the machine since.
- For a remedy, a part is suspect if a target that hits the machine names its batch, in the bulletin or
  in any that it replaces, directly or through others. A withdrawn bulletin's own targets don't count,
  though what it replaced does. A reason names only the parts that the bulletin's own targets do.
- Remedies don't alter what's in force, so a replacement that's done still ends the older bulletin. A
  remedy counts only for its own bulletin, and counts again if that one comes back.
- A remedy gets 409 `not_in_force` if its bulletin doesn't exist or isn't in force for the machine,
  and otherwise 409 `already_done` if it's done. An undone remedy keeps its number, and can't be put
  back. Undoing it again changes nothing.
- A machine's remedies stay with it when it's sold. Its new owner reads them all, with the ids of parts
  that have since left it, and its old owner reads none.
- A campaign's pages aren't a reading. Each is as things stand when it's asked for. An empty `status`
  gets 400. A page or a count may take up to five minutes.
- A swap is refused with 409 unless its parts are recorded where it says. A part that's taken out
  becomes a spare. A swap takes effect when it's recorded, and a wrong one is put right by another.
- A machine's swaps stay with it when it's sold. Its new owner reads them from the start, and its old
  owner reads none.
- A customer reads a swap between two machines as it was recorded only while they own both. If the
  other is someone else's or nobody's, a part that came from it reads as a spare that was installed,
  and a part that went to it reads as one that was removed. Staff read every swap as it was recorded.
- A customer's `next` for a machine's swaps isn't the one that staff get, and neither works for the
  other. A `from` that isn't the caller's `next` for that machine gets the first page.
- Any shop may record a swap or a remedy on any machine, and undo any remedy. A member has one role,
  and staff may own machines too.
- In an owner's list, a bulletin's machines are all on one page, which at the limits below is over
  400 MB, and takes about 2 GB of memory to make. A page of `/my/bulletins` may take up to five minutes.
- A page of bulletins ends early at about 1 MiB of memory, or at 256 bytes for each of its machines'
  parts and remedies if that's more, up to 256 MiB. For the largest fleet, such a reply is about 90 MB.
- If several of a bulletin's ranges hit a machine, its reason gives the first.
- Someone else's machine gets 404, whatever its `from`, and even if it was the caller's when the
  reading began. A member who leaves gives up their machines, which stay registered.
- An admin is added only by ADMIN_NAME and ADMIN_PASSWORD, and each name works once. Even the last
  admin may leave, and it then takes a restart with a new name to get another.
- A member owns at most 10,000 machines, and a machine has at most 100 parts. A bulletin has at most
  1,000 targets, and replaces at most 100 others. Its title has up to 200 characters, and its fault and
  its remedy up to 20,000 each. A body has up to 64 KiB, or 1 MiB for a bulletin.
