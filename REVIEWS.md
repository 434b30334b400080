# Reviews

## 2027-01-07, at 8e49425

### What I tried

All of it was on the built server, apart from the repeat after a day, which was a simulated scene.

- 12,000 random registrations, sales, corrections, swaps, bulletins, withdrawals, remedies and kills,
  against a model of my own. Lists, readings, campaigns and histories all agreed with it, with serial
  numbers such as SN-9, SN-09, SN-9A, `..1` and 32 nines.
- The routes as each role and as a stranger, odd labels, names and JSON, each quota on machines and
  parts, and 18,000 damaged or borrowed cursors. Nothing leaked or panicked.
- 16 callers at once for one spare, one remedy and one idempotency key, five kills during 17,000
  swaps, a second server on the same data, and a journal cut in half. No acknowledged swap was lost or
  doubled, and the last two refuse to start.
- The largest fleet, with 1,000 targets in a bulletin, 300 revisions of it, and 40 readers at once.

### Bugs, worst first

**1. Someone who joins under an email address can never be given a machine or a role.**

- Input: `POST /join` with `name=ann@example.com` gets 200, and she can log in. The registrar sends
  `POST /machines` with `{"serial": "SN-9", "model": "ARIA", "owner": "ann@example.com"}`.
- Right answer: 201, with the machine hers. README.md says that `owner` is a member's name, and
  NOTES.md that anyone may join under a free name. If such a name can't be used, joining should refuse it.
- What it did: 400, "owner: isn't a member's name". So does `PATCH /machines/:serial`, and the admin's
  `PUT /members/ann@example.com/role` gets 404. A restart doesn't help. Her account works, but can
  never show a machine or a bulletin, and nothing tells her why. `ed@home` and `Smith @ Sons` are the
  same, while `@dee` works.

**2. The largest fleet takes minutes to read a list that it could have in seconds.** This is the lesser
one, since it takes a fleet at both quotas and a long list.

- Input: Ann owns 10,000 ARIAs of 100 parts each, and 200 bulletins have the target `{"model": "ARIA"}`.
  She reads `/my/bulletins?limit=200` to its end.
- Right answer: the list in a few seconds. No bulletin names a part, and if the machines have no parts,
  the same 208 MB takes 3 s.
- What it did: gave the whole list, in 200 pages of one bulletin, in 143 s (163 s in another run). With
  ten parts each it takes 21 s. A repair to any of her machines in that time makes her start again.

### For the owner to decide

I saw each of these. All but the last three are as README.md or NOTES.md describes.

- **A suspect part can be cleared with no warning that names it.** Bulletin 1 is for batteries of B7 and
  fans of F7, and 2 replaces it for the batteries alone. A machine with both is told only of its battery.
  Recording 2's remedy then counts the fan as remedied too, and the list is empty.
- **A range ignores letters, in a replacement too.** One for A100 to A200 ends the older bulletin for
  B150, whose owner is left with only the A series' advice.
- **A target with a model and a batch loses its part** when that goes into another model. Neither owner
  is warned any more, though SPEC.md has a bulletin follow its part.
- **Withdrawing a replacement revives old advice,** even where the replacement's remedy was done, and
  even beside a newer bulletin that replaces the withdrawn one.
- **Any shop can clear a warning on any machine,** by recording a remedy.
- **An owner's history differs from the shop's.** A part that went to someone else's machine reads as
  `removed`, though the ticket asked for today's fields. This is NOTES.md's open question.
- **A serial number such as X1-0042 can't be registered,** so that machine gets no bulletins.
- **The last admin can leave,** and a restart with the same ADMIN_NAME doesn't bring them back.
- **Names can look alike.** `аnn`, with a Cyrillic а, can join beside `ann`, and a registrar has only
  the name to go by.
- **An `Idempotency-Key` lasts a day,** which README.md doesn't say. A bulletin that was sent again after
  26 hours was published twice.
- **A campaign's counts can get 507 within the limits,** though real data is unlikely to get there. It
  took 10,000 machines with 100 suspect parts each, 300 revisions of a bulletin with 1,000 batches, and
  one remedy for the latest. With 100 revisions it takes 1.4 s.
