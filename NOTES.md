# Notes

## Open questions
- **May a bulletin about a part be narrowed to a model or a range?** Here it may, since a replacement
  may have to cover the part in only some machines. A target that names just the batch follows the
  part anywhere. One that also names a model or a range follows it only among those machines.
- **What is a serial number's numeric part?** Here it's the one run of digits. What's around it is
  ignored, so B150 is in the range A100 to A200. A serial number with no digits, or with two runs
  (X1-0042), is refused, since a wrong guess would hide a bulletin without anyone noticing.
- **A machine has two suspect parts, and the replacement names only one of them.** The spec replaces
  by machine, so the older bulletin ends for that machine.
- **Who says who owns a machine?** Here the maker does. If customers could claim one by its serial
  number, they could claim each other's. Anyone may join under a free name, so a registrar has to
  know whose name it is.
- **Should a list that changes between its pages have to be read again?** Here each page is worked
  out when it's asked for. If a bulletin is replaced between two pages, that reading may show neither
  it nor its replacement, which is on a new first page. A 409 for the old cursor would close that
  gap, but every client would have to start again whenever it got one.
- **C replaces B, B replaces A, and then B is withdrawn. Should A come back?** Here it does, beside
  C, unless C lists A too. So tidying away a replaced bulletin can revive the oldest advice. But if a
  withdrawn bulletin still linked them, one that listed A by mistake would go on hiding it.
- **May a mistyped serial number be corrected?** Here it can't. The registrar registers the right one,
  and a shop moves the parts over. The wrong one stays taken, though its model and owner can change.

## What must always hold
1. I'm shown every bulletin that's in force for one of my machines as it's now fitted, and no other.
   Each is listed once, and names each machine once.
2. A bulletin about a part follows that part: out of the machine it left, and into the one it's in.
   A part is never in two machines, and it moves when, and only as, a recorded swap says.
3. A replaced bulletin stays in force for exactly the machines that its replacement doesn't cover,
   so at no moment does a replacement leave me with no warning at all.
4. Serial numbers compare by their numeric part, and both ends of a range are in it.
5. The reason that I'm given is true of my machine, and names each suspect part in it.
6. No other customer sees my machines, or can tell that one was registered, sold or repaired.
7. Only engineers publish, only shops move parts, and what they've recorded is never lost.

## Other rules
- Labels (serial numbers, models, kinds, batches and part ids) ignore case, and are shown in capitals.
  They have letters, digits, hyphens, underscores and dots: up to 64, or 32 in a serial number. A new
  part's id can't be `.` or `..`.
- A serial number is unique across all models, and a part's id across all kinds. SN-7 and SN-007 are
  different machines, though any range has both or neither. Machines are listed in numeric order.
- A range can't end before it starts.
- A replacement covers a machine as it's now fitted, so a swap can bring the older bulletin back.
- A replacement still counts where it has been replaced in its turn. If C replaces B and B replaces A,
  then C doesn't end A for a machine that B misses, unless C lists A too.
- A withdrawn bulletin covers nothing, so what it replaced comes back.
- A bulletin isn't marked as done for a machine. One about a part ends when the part is taken out, and
  one about a model or a range lasts until it's replaced or withdrawn.
- A swap is refused with 409 unless its parts are recorded where it says. A part that's taken out
  becomes a spare. A swap takes effect when it's recorded, and a wrong one is put right by another.
- Any shop may record a swap on any machine. A member has one role, and staff may own machines too.
- A bulletin's machines are all on one page, which at the limits below is over 400 MB, and takes
  about 2 GB of memory to make.
- If several of a bulletin's ranges hit a machine, its reason gives the first.
- Someone else's machine gets 404. A member who leaves gives up their machines, which stay registered.
- An admin is added only by ADMIN_NAME and ADMIN_PASSWORD, and each name works once. Even the last
  admin may leave, and it then takes a restart with a new name to get another.
- A member owns at most 10,000 machines, and a machine has at most 100 parts. A bulletin has at most
  1,000 targets, and replaces at most 100 others. Its title has up to 200 characters, and its fault and
  its remedy up to 20,000 each. A body has up to 64 KiB, or 1 MiB for a bulletin.
