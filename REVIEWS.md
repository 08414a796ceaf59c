# Reviews

## 2027-01-07, of commit 2b70219

Two bugs, neither in matching, and four gaps for the owner to decide. All were seen on the built server.

### Bugs

**1. An admin can never be removed or demoted, by anyone else.**

- Input: bob joins, and root gives him the role `admin`. Root then sends `DELETE /members/BOB`, or
  `PUT /members/BOB/role` with `{"role": "astronomer"}`.
- Right answer: 204, or at least some way to do it. README.md says that an admin gives a member a role or
  removes one, with no exception. Admins leave, lose their passwords, and are promoted by mistake.
- What it did: 403 `outranked` to both. A new admin, added by a restart with another `ADMIN_NAME`, gets the
  same. A restart with `ADMIN_NAME=bob` doesn't change his password, and he can't even demote himself. So
  unless he deletes his own account, he can go on logging in, and withdrawing frames for good.

**2. A request that's within the stated limits is refused for how it's indented.** This one is minor.

- Input: `POST /manifests` with 1,000 exposures and 500 ids in `have`, as Python's
  `json.dumps(body, indent=4)` writes it. That's 66,047 bytes.
- Right answer: 201, as the same request gets with `indent=2`. README.md allows that many ids, and gives no
  limit on the body.
- What it did: 413 `too_large`, which is also the code for a set that's too large.

### For the owner to decide

**A. With `have`, a set is called complete though the astronomer holds a bad reference, or none.** README.md
and NOTES.md name this gap, and the ticket asks that delivery stop there. But it can spoil a calibration with
no warning. Let `science` need `flat`, and `flat` need `dark`.

- I download S, its flat F, and F's dark D. D is withdrawn, and another dark, D2, suits F. I ask for S with
  `have` of F and D. The reply is complete, `withdrawn` is empty, S is its only file, and D2 is named
  nowhere. So I go on using D, unless I think to open my old manifest or D's record.
- It's the same if a change is logged late between F and my dark, or if I exclude my dark.
- I download S and F when F has no dark, and am told so. A dark is uploaded. With `have` of F, the set is now
  complete, and the dark is neither sent nor named.

Should the reply at least name the frames that it leaves out, or the withdrawn ones in `have`?

**B. Without `days_apart`, `"complete"` can time out for a single exposure.** Take five years with 2,000
biases, 75,000 darks of 5 s, and 75,000 flats that need 5 darks of their own length. The last 2,000 flats
are 5 s long, and the rest 7 s. For the last exposure, `"nearest"` gave a complete set of 36 files in under
0.01 s. `"complete"` took 38 s, also for 36 files and with nothing passed over. Eight such requests at once
all got 503 after a minute. A `days_apart` of 100 on `flat` cut it to 1.3 s. README.md advises that, but
what it says may get 503 is a need that can't be met, and every need of this set is met.

**C. A filter can still hide a character.** Flats with the filters `V` and then U+2060, U+200E or U+00AD are
accepted, and a `V` exposure is told that it has no flat. README.md's list leaves those out. Should it have them?

**D. A download can't be resumed with `curl -C -`,** though a file may have 4 GiB and the reply says
`accept-ranges: bytes`. A `Range` is only honored along with `If-Range`. That's the library's way.

### What was tried, and was right

- 4,800 manifests on 400 random archives, against a model written for this review. They had both preferences,
  `exclude`, `have`, ties, and changes at a frame's start and end. Each was opened again after more withdrawals
  and changes, and 500 of them after a kill and a restart.
- Odd numbers, times, names, ids and cursors, unknown and repeated fields, and each list a page at a time.
- Uploads that were cut short, slow, compressed, in a form, repeated under a key, or sent 16 at once. One of
  4 GiB, and one a byte over. An operator who's demoted midway, or removed afterward. A kill during uploads,
  which lost none of the 2,585 that were accepted.
- A stored file that's altered, cut or deleted on disk. Its download fails, and is never wrong.
- Withdrawals during a search, with and without an `Idempotency-Key`. A stranger who takes a departed admin's name.
- Six manifests of 50,000 files at once, the quota, and a full store with a restart. The only limit met was
  far-fetched: such a manifest gets 507 once 49,000 of its files are withdrawn with reasons of 2,000 bytes.
