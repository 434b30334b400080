# Notes

## Open questions
- **May a bulletin about a part be narrowed to a model or a range?** Here it may, since a replacement
  may have to cover the part in only some machines. A target that names just the batch follows the
  part anywhere. One that also names a model or a range follows it only among those machines.
- **What is a serial number's numeric part?** Here it's the one run of digits. What's around it is
  ignored, so B150 is in the range A100 to A200. A serial number with no digits, or with two runs
  (X1-0042), is refused, since a wrong guess would hide a bulletin without anyone noticing.
- **A machine has two suspect parts, and the replacement names only one of them.** The spec replaces
  by machine, so the older bulletin ends for that machine.
- **Who says who owns a machine?** Here the maker does. If customers could claim one by its serial
  number, they could claim each other's.

## What must always hold
1. I'm shown every bulletin that's in force for one of my machines as it's now fitted, and no other.
2. A bulletin about a part follows that part: out of the machine it left, and into the one it's in.
   A part is never in two machines.
3. A replaced bulletin stays in force for exactly the machines that its replacement doesn't cover,
   so a replacement never leaves me with no warning at all.
4. Serial numbers compare by their numeric part, and both ends of a range are in it.
5. The reason that I'm given is true of my machine, and names each suspect part in it.
6. No other customer sees my machines.
7. Only engineers publish, only shops move parts, and what they've recorded is never lost.
