# Reviews

## 2027-01-07, at 8e49425

### What I tried

All of it was on the built server, apart from the repeat after a day, which was a simulated scene.

- 12,000 random registrations, sales, corrections, swaps, bulletins, withdrawals, remedies and kills,
  against a model of my own. Lists, readings, campaigns and histories all agreed with it, with serial
  numbers such as SN-9, SN-09, SN-9A, `..1` and 32 nines.
- The routes as each role and as a stranger, odd labels, names and JSON, each quota on machines and
  parts, and 18,000 damaged or borrowed cursors. Nothing leaked or panicked.
- 16 callers at once for one spare, one remedy and one idempotency key, five kills during 17,000
  swaps, a second server on the same data, and a journal cut in half. No acknowledged swap was lost or
  doubled, and the last two refuse to start.
- The largest fleet, with 1,000 targets in a bulletin, 300 revisions of it, and 40 readers at once.

### Bugs, worst first

**1. Someone who joins under an email address can never be given a machine or a role.**

- Input: `POST /join` with `name=ann@example.com` gets 200, and she can log in. The registrar sends
  `POST /machines` with `{"serial": "SN-9", "model": "ARIA", "owner": "ann@example.com"}`.
- Right answer: 201, with the machine hers. README.md says that `owner` is a member's name, and
  NOTES.md that anyone may join under a free name. If such a name can't be used, joining should refuse it.
- What it did: 400, "owner: isn't a member's name". So does `PATCH /machines/:serial`, and the admin's
  `PUT /members/ann@example.com/role` gets 404. A restart doesn't help. Her account works, but can
  never show a machine or a bulletin, and nothing tells her why. `ed@home` and `Smith @ Sons` are the
  same, while `@dee` works.

**2. The largest fleet takes minutes to read a list that it could have in seconds.** This is the lesser
one, since it takes a fleet at both quotas and a long list.

- Input: Ann owns 10,000 ARIAs of 100 parts each, and 200 bulletins have the target `{"model": "ARIA"}`.
  She reads `/my/bulletins?limit=200` to its end.
- Right answer: the list in a few seconds. No bulletin names a part, and if the machines have no parts,
  the same 208 MB takes 3 s.
- What it did: gave the whole list, in 200 pages of one bulletin, in 143 s (163 s in another run). With
  ten parts each it takes 21 s. A repair to any of her machines in that time makes her start again.

### For the owner to decide

I saw each of these. All but the last three are as README.md or NOTES.md describes.

- **A suspect part can be cleared with no warning that names it.** Bulletin 1 is for batteries of B7 and
  fans of F7, and 2 replaces it for the batteries alone. A machine with both is told only of its battery.
  Recording 2's remedy then counts the fan as remedied too, and the list is empty.
- **A range ignores letters, in a replacement too.** One for A100 to A200 ends the older bulletin for
  B150, whose owner is left with only the A series' advice.
- **A target with a model and a batch loses its part** when that goes into another model. Neither owner
  is warned any more, though SPEC.md has a bulletin follow its part.
- **Withdrawing a replacement revives old advice,** even where the replacement's remedy was done, and
  even beside a newer bulletin that replaces the withdrawn one.
- **Any shop can clear a warning on any machine,** by recording a remedy.
- **An owner's history differs from the shop's.** A part that went to someone else's machine reads as
  `removed`, though the ticket asked for today's fields. This is NOTES.md's open question.
- **A serial number such as X1-0042 can't be registered,** so that machine gets no bulletins.
- **The last admin can leave,** and a restart with the same ADMIN_NAME doesn't bring them back.
- **Names can look alike.** `аnn`, with a Cyrillic а, can join beside `ann`, and a registrar has only
  the name to go by.
- **An `Idempotency-Key` lasts a day,** which README.md doesn't say. A bulletin that was sent again after
  26 hours was published twice.
- **A campaign's counts can get 507 within the limits,** though real data is unlikely to get there. It
  took 10,000 machines with 100 suspect parts each, 300 revisions of a bulletin with 1,000 batches, and
  one remedy for the latest. With 100 revisions it takes 1.4 s.

## 2027-01-07, a second review, at ff8ae00

### What I tried

All of it was on the built server, and was chosen for what the review above left out. I didn't repeat
that one's bugs or gaps. The code hasn't changed since, so they still stand.

- Data from three earlier releases (bbdfb40, 3ecffd5 and 63d21f8), upgraded directly and in turn, after
  a shutdown and after a kill. Lists and histories were the same. Going back to a release without
  remedies refuses to start.
- A file size limit and SIGTERM during swaps that were then retried, and a data folder that was reached
  through a link or replaced while in use. Histories had each acknowledged swap once, in order.
- 1,000,000 machines of ten parts. A restart takes 10 s and a campaign's counts 6 s, and 40 counts at
  once don't hold up an owner or a shop. An owner of 10,000 machines can leave.
- Large fleets with years' worth of remedies, which is where the bugs are, and a server with 600 MB.
- Reused idempotency keys, a name that's taken again after its member left, ADMIN_NAME set to a
  customer's name, the largest bulletin, odd targets and numbers, and README.md's example as written.

### Bugs, worst first

I found no wrong answer, leak or lost data. Both bugs need machines with very many suspect parts and
dozens of remedies each, so few users would meet them. But both are within NOTES.md's limits, and
asking again or for less doesn't help.

**1. Bulletins that are done can make an owner's list unreadable, so a new warning never reaches it.**

- Input: Ann owns 10,000 ARIAs, SN-0 to SN-9999. Each has 100 parts of kind DISK and batch B7, with ids
  such as DISK-000009-042. Eighty times, an engineer publishes a bulletin with the target
  `{"part": {"kind": "DISK", "batch": "B7"}}`, and a shop records its remedy on every machine. Bulletin
  81 then has the target `{"serials": {"from": "9", "to": "9"}}`. Ann asks for `/my/bulletins?limit=1`.
- Right answer: 200, with bulletin 81 for SN-9, by NOTES.md's rule 1. It's a reply of under 300 bytes,
  which `/machines/SN-9/bulletins` gives at once.
- What it did: 504, "the request took too long", after 30 s, on a server with no other callers. Her
  list, while it was still empty, took 4 s after 10 of those bulletins and 19 s after 50, and got 504
  after 70. With ten parts in each machine, one of them suspect, 100 such bulletins take only 2.4 s.

**2. Remedies on 1,000 machines can stop the counts of other campaigns, even those that miss them.**

- Input: 1,000 such ARIAs, with no owner, and 54 such bulletins, each remedied on all of them. SN-5047
  is a BRIO with no parts. An engineer publishes a bulletin for `{"model": "BRIO"}`, and asks for its
  `/progress`.
- Right answer: 200, with `{"open":1,"done":0}`. The bulletin has nothing to do with the ARIAs, and
  NOTES.md has no limit on remedies.
- What it did: 507 `over_memory`, "ask for less at a time", which a count has no way to do. The disks'
  own bulletin gets that from the 47th on, or from the 22nd if the parts' ids have 64 characters. On
  the data of bug 1, `/bulletins/81/machines` gets 507 too, even with `limit=1`, so staff can't list the
  one machine that it's for. The review above saw a 507 from one bulletin's revisions and targets. This
  one needs no replacement, and only one target in each bulletin.

### For the owner to decide

- **Replacing a suspect part leaves no remedy on record, and can bring back old advice.** Bulletin 1 is
  for ARIAs, and 2 replaces it for batteries of B7. A shop fits a good battery and then records 2's
  remedy, in the order that README.md asks for. It gets 409 `not_in_force`, 2's counts are 0 and 0, and
  the owner is now shown 1. README.md warns engineers of the counts, but doesn't warn shops of the 409.
- **A reading can outlive a restored backup.** Ann's first page gives bulletin 4, and the data is put
  back to when there were three. Her `next` gets 409, as README.md says, but only until something else
  is published. That one is also numbered 4, and her `next` then gives 3, 2 and 1, so she ends her
  reading without the new 4. README.md doesn't say that a restore gives out bulletins' numbers again.
- **A registrar can't add a part that was left out of a machine,** or register a machine with a part
  that's already a spare. It takes a shop's swap, which the owner then reads as a repair.
- **No route changes or resets a password, or lists who has a role.** Someone who forgets theirs has
  to join under a new name, and a registrar can't look up which machines the old one had. An admin can
  dismiss only the staff whose names they remember.
