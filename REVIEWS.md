# Reviews

## 2027-01-07, of commit 2b70219

Two bugs, neither in matching, and four gaps for the owner to decide. All were seen on the built server.

### Bugs

**1. An admin can never be removed or demoted, by anyone else.**

- Input: bob joins, and root gives him the role `admin`. Root then sends `DELETE /members/BOB`, or
  `PUT /members/BOB/role` with `{"role": "astronomer"}`.
- Right answer: 204, or at least some way to do it. README.md says that an admin gives a member a role or
  removes one, with no exception. Admins leave, lose their passwords, and are promoted by mistake.
- What it did: 403 `outranked` to both. A new admin, added by a restart with another `ADMIN_NAME`, gets the
  same. A restart with `ADMIN_NAME=bob` doesn't change his password, and he can't even demote himself. So
  unless he deletes his own account, he can go on logging in, and withdrawing frames for good.

**2. A request that's within the stated limits is refused for how it's indented.** This one is minor.

- Input: `POST /manifests` with 1,000 exposures and 500 ids in `have`, as Python's
  `json.dumps(body, indent=4)` writes it. That's 66,047 bytes.
- Right answer: 201, as the same request gets with `indent=2`. README.md allows that many ids, and gives no
  limit on the body.
- What it did: 413 `too_large`, which is also the code for a set that's too large.

### For the owner to decide

**A. With `have`, a set is called complete though the astronomer holds a bad reference, or none.** README.md
and NOTES.md name this gap, and the ticket asks that delivery stop there. But it can spoil a calibration with
no warning. Let `science` need `flat`, and `flat` need `dark`.

- I download S, its flat F, and F's dark D. D is withdrawn, and another dark, D2, suits F. I ask for S with
  `have` of F and D. The reply is complete, `withdrawn` is empty, S is its only file, and D2 is named
  nowhere. So I go on using D, unless I think to open my old manifest or D's record.
- It's the same if a change is logged late between F and my dark, or if I exclude my dark.
- I download S and F when F has no dark, and am told so. A dark is uploaded. With `have` of F, the set is now
  complete, and the dark is neither sent nor named.

Should the reply at least name the frames that it leaves out, or the withdrawn ones in `have`?

**B. Without `days_apart`, `"complete"` can time out for a single exposure.** Take five years with 2,000
biases, 75,000 darks of 5 s, and 75,000 flats that need 5 darks of their own length. The last 2,000 flats
are 5 s long, and the rest 7 s. For the last exposure, `"nearest"` gave a complete set of 36 files in under
0.01 s. `"complete"` took 38 s, also for 36 files and with nothing passed over. Eight such requests at once
all got 503 after a minute. A `days_apart` of 100 on `flat` cut it to 1.3 s. README.md advises that, but
what it says may get 503 is a need that can't be met, and every need of this set is met.

**C. A filter can still hide a character.** Flats with the filters `V` and then U+2060, U+200E or U+00AD are
accepted, and a `V` exposure is told that it has no flat. README.md's list leaves those out. Should it have them?

**D. A download can't be resumed with `curl -C -`,** though a file may have 4 GiB and the reply says
`accept-ranges: bytes`. A `Range` is only honored along with `If-Range`. That's the library's way.

### What was tried, and was right

- 4,800 manifests on 400 random archives, against a model written for this review. They had both preferences,
  `exclude`, `have`, ties, and changes at a frame's start and end. Each was opened again after more withdrawals
  and changes, and 500 of them after a kill and a restart.
- Odd numbers, times, names, ids and cursors, unknown and repeated fields, and each list a page at a time.
- Uploads that were cut short, slow, compressed, in a form, repeated under a key, or sent 16 at once. One of
  4 GiB, and one a byte over. An operator who's demoted midway, or removed afterward. A kill during uploads,
  which lost none of the 2,585 that were accepted.
- A stored file that's altered, cut or deleted on disk. Its download fails, and is never wrong.
- Withdrawals during a search, with and without an `Idempotency-Key`. A stranger who takes a departed admin's name.
- Six manifests of 50,000 files at once, the quota, and a full store with a restart. The only limit met was
  far-fetched: such a manifest gets 507 once 49,000 of its files are withdrawn with reasons of 2,000 bytes.

## 2027-01-07, a second review, of commit 202d8e6

The code is the same as above, so that review's findings still stand. This one looked elsewhere, and found
one more bug and five more gaps. All were seen on the built server.

### Bugs

**3. In a large archive, `"complete"` gets 500 for two exposures that were taken years apart.**

- Input: ten years of nights, each with 100 biases, 100 darks, 100 flats and one science frame, which makes
  1.1 million frames. `science` needs `flat`, `dark` and `bias`, `flat` needs `dark` and `bias`, and `dark`
  needs `bias`. A need takes 5 biases, 3 darks of the same length, or 3 flats of the same filter. Each has a
  `days_apart` of 7, as README.md advises. Select the first night's exposure and one from eight years later,
  with `"prefer": "complete"`.
- Right answer: 201, with a complete set of 46 files, by rule 12 in NOTES.md. `"nearest"` gives that in 0.01 s,
  and `"complete"` gives each exposure's 23 files in 0.03 s if it's selected alone. README.md allows a refusal
  for want of memory, but the limit that it gives is a 507 at 70% of `STET_MEMORY`. That was 20G, and the
  server held about 1 GB.
- What it did: 500 `unsure` after 2.4 s, each time: "this needs more than a request's memory limit of
  268435456 bytes: it may have been done". No manifest was kept. Seven years apart fails too, and six passes.
  With no `days_apart`, a single exposure gets the same 500, though `"nearest"` finds it a complete set of 18.

### For the owner to decide

**E. A kept manifest stays `complete` after a curator finds that the rules were too loose.** NOTES.md says so,
but README.md also says to `GET` a manifest to learn whether it's still complete. I make a complete one with
one flat. A curator then requires five flats, each with a bias. Mine still says `complete`, with no sign that
the rules have changed, while a new one for that exposure lacks three things. Should it say that they have?

**F. No password can be changed or reset.** There's no route for it. If one leaks or is forgotten, the only
cure is to remove the account, which deletes that member's manifests. For an admin, see bug 1.

**G. `lacking` misleads about an exposure that a change interrupted.** A 300 s exposure starts at 01:00, and a
change is logged at 01:02. A flat from 00:00 has its filter. `lacking` says that no flat was found, and that
one has to come before a `next_change` of 01:02, as that one does. Refusing the match follows NOTES.md, but
nothing in the reply says that no flat could ever suit.

**H. Correcting the time in a file's header is refused, if it's done as README.md first says.** Withdraw the
frame, mend its header, and upload it with the right `start` and `corrects`. That gets 409 `not_a_correction`,
as the table further down has it. It's only accepted without `corrects`, which the message doesn't say.

**I. A filter with a plus in it is stored wrongly unless it's escaped.** README.md names this. A flat that's
uploaded with `filter=H+K`, as its own `upload` function would send that, gets 201 and the filter `H K`. An
`H+K` exposure is then told that it has no flat, and the cure is to withdraw each such flat and upload it
again. Should a bare `+` be refused there?

### What was tried, and was right

- A journal that's cut short, has a bit flipped, is missing, or is put back from an older copy. After a clean
  stop, a cut or flipped one stops the server from starting. After a kill, it starts from what's left of a cut
  one, and logs that. No uploaded file was deleted at any of those starts. Also a linked `blobs` folder, a
  second server on one folder, and an upload that can't all be written.
- An `Idempotency-Key` that's reused for other bytes, a resumed upload, and filters that aren't UTF-8. All are refused.
- 200 races of six corrections of one frame, and 200 of two kinds that would need each other. One won each time.
- Manifests near the size limit with the longest names, of 49,000 files or 80,000 entries of `lacking`.
  1,000 exposures in order, reversed and shuffled. All 5,490 files of one manifest, downloaded and hashed.
- Uploads, withdrawals, logins and small manifests while 64 searches ran out of time. None took over 0.1 s.
- Removing a member who has 9,900 manifests. 17,000 manifests made under keys and deleted, which shut nobody out.
- Filling 256M, 512M and 1G with manifests, six callers at once. Uploads went on, and deleting made room. At the
  two smaller sizes, some manifests got the library's 503 or 500 for low memory, and not README.md's 507.
- A log of 100,000 changes. It slows a manifest of 20 kinds to 0.5 s, and one of 63 kinds to 1.1 s.
