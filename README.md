# Telescope Calibration File Matcher

This is an HTTP service that stores an observatory's images, and gives an astronomer each one together with
the files that are needed to calibrate it.

Each image that a telescope's camera takes is called a *frame*. A frame of the sky can't be used as it is,
because it also records the camera's own noise and uneven sensitivity. A *reference frame*, or reference, is
one that was taken to measure such a fault, so that it can be removed. A *bias* records the noise of reading
the camera, a *dark* records what builds up with the shutter closed, and a *flat* records how the camera
sees even light. A reference may need references of its own, as a flat needs a bias.

Three kinds of people use the service:

- **Curators** define each instrument's *kinds* of frame. They say which kinds each one needs, how many
  frames of each, and what those must share with it, such as the filter.
- **Operators** upload frames, withdraw bad ones, and log *changes* to an instrument, such as a new cable.
  No reference is matched across a change that invalidates it.
- **Astronomers** select the exposures that they want, and get a *manifest*. It lists those exposures, the
  suitable references that were taken nearest in time, and those references' own. Together they're the
  manifest's *set*. The set is *complete* if every level has all that it needs, and otherwise the manifest
  says what's lacking.

Read on for a first run, and for [what's proved](#whats-proved-and-whats-tested). [The settings](#settings),
[the API](#the-api), [the limits](#limits) and [upgrading](#upgrading-from-an-older-build) are for looking things up.

## From starting the server to downloading a set

Build the server, and start it with a first admin. It listens on 127.0.0.1:8080, and keeps its data in data/.

    stet build
    ADMIN_NAME=root ADMIN_PASSWORD='a long password' tmp/main

Run the rest in a second shell, in an empty folder. It needs Python 3, `sha256sum`, and curl 7.82 or later.
First log in. An admin may do all that the other roles may, so this one account plays every part.

```sh
url=127.0.0.1:8080
field() { python3 -c "import json, sys; print(json.load(sys.stdin)['$1'])"; }
token=$(curl -s $url/login --json '{"name": "root", "password": "a long password"}' | field token)
api() { curl -s -w '\n' -H "Authorization: Bearer $token" "$@"; }
```

As a curator, define three kinds for an instrument called `ccd`. A science frame needs a flat that has the
same filter and was taken within a week of it, and a flat needs two biases.

```sh
api -X PUT $url/instruments/ccd/kinds/bias --json '{"needs": [], "frames": 2}'
api -X PUT $url/instruments/ccd/kinds/flat \
  --json '{"needs": ["bias"], "matching": {"same_filter": true, "days_apart": 7}}'
api -X PUT $url/instruments/ccd/kinds/science --json '{"needs": ["flat"]}'
```

As an operator, upload four frames. The server never looks inside a file, so a line of text stands in for each.

```sh
upload() {  # It takes a kind, a start and a length in seconds, and prints the new frame's id.
  echo "pixels of a $1 at $2" > frame.fits
  query="instrument=ccd&kind=$1&name=$1.fits&start=$2&exposure_seconds=$3&filter=R&temperature=-100"
  api -X POST -T frame.fits "$url/frames?$query" | field id
}
upload bias 2027-01-01T17:00:00Z 0
upload bias 2027-01-01T17:01:00Z 0
flat=$(upload flat 2027-01-01T18:00:00Z 5)
science=$(upload science 2027-01-03T23:00:00Z 300)
```

As an astronomer, ask for a manifest for the science frame. This prints `True`, since the set is complete.

```sh
api $url/manifests --json "{\"exposures\": [\"$science\"]}" > manifest.json
field complete < manifest.json
```

Each of the manifest's `files` has a `url` to fetch, a `path` to save it at, and a hash to check it by. This
saves all four under ccd/, and prints `OK` for each.

```sh
python3 -c "
import json
for file in json.load(open('manifest.json'))['files']:
    print(file['url'], file['path'], file['sha256'])
" | while read -r from to hash; do
  api --create-dirs -o "$to" "$url$from"
  echo "$hash  $to" | sha256sum --check
done
```

### When the nearest set isn't complete

Suppose that a new cable makes the older biases useless for later frames, and that the next night has a flat
but only one bias. A manifest takes the nearest suitable reference, even one that's short itself. So this one
takes the newer flat, and says that it has one bias where two are required.

```sh
api $url/instruments/ccd/changes \
  --json '{"at": "2027-01-02T12:00:00Z", "description": "New cable", "invalidates": ["bias"]}'
upload bias 2027-01-03T17:00:00Z 0
newer=$(upload flat 2027-01-03T18:00:00Z 5)
api $url/manifests --json "{\"exposures\": [\"$science\"]}" | field lacking
```

You can steer back to the older flat by preferring a complete set, or by excluding the newer one. Both of
these print `True`.

```sh
api $url/manifests --json "{\"exposures\": [\"$science\"], \"prefer\": \"complete\"}" | field complete
api $url/manifests --json "{\"exposures\": [\"$science\"], \"exclude\": [\"$newer\"]}" | field complete
```

You've already downloaded the older flat, so you can say that you have it. It's then named in `left_out`, and
the files are just the science frame and the two biases.

```sh
api $url/manifests \
  --json "{\"exposures\": [\"$science\"], \"prefer\": \"complete\", \"have\": [\"$flat\"]}" | field left_out
```

## What's proved, and what's tested

What's *proved* has been checked by the compiler for every possible input, and `stet prove` checks it again.
What's *tested* has only been tried on some inputs, which `stet test --scripts` does.

In short, it's proved that a new manifest has just the references that the curators' rules and your request
call for, and is only called complete if no level is short. Reading a request, writing the JSON and sending a
file's bytes are only tested. The lists below are exact, and [the API](#the-api) explains their terms.

**Proved, of each manifest,** by the frames, rules and changes that were stored when its search began:

- Its set is the selected exposures and the references that were chosen at every level, once each, and no
  other frame. For each of them, it seeks every kind that the curators say that frame needs.
- It leaves out just the frames of that set that are in `have` and weren't selected, and delivers the rest.
  The rest of this list holds of the whole set, delivered or not.
- Each reference is of the right instrument and kind, meets the curators' rule, and counts once toward a need.
- No frame in the set was withdrawn or excluded, and no logged change invalidates any of its matches.
- The references are the nearest that suit, and the earlier of two that are as near. With `"complete"`,
  ready frames are taken before any others. Either way they're listed nearest first.
- A need is only short if it has every frame that suits it. Its `last_change` and `next_change` are the
  nearest changes that invalidate its kind.
- With `"complete"`, no need is short if any choice of suitable references would have filled them all.
- A need names a frame as passed over exactly when it left out one that's nearer than one that it chose.
  That's the nearest such frame, and its `lacks` are right and in order.
- The search only refuses a request for a frame that's unknown, a selected one that's withdrawn or excluded,
  or a set that's too large. You only get 409 `archive_changed` if a withdrawal or a change spoiled the set
  during the search. A request may still be refused for want of time, memory or quota.

**Proved, of the reply when a manifest is made or opened** (a repeat under an `Idempotency-Key` is
only a copy of the first reply):

- `files` are those that the manifest delivers, in its order and with its `references`, and `total_bytes` is
  their sum. Each file's kind, start, exposure, filter, temperature, size and hash are the stored ones.
- `left_out` has each other frame of the set once, with its `references`.
- `lacking` has just the needs that were short when it was made, each with the right `interrupted`, and
  `passed_over` just what its delivered files passed over. `withdrawn` and `invalidated` have just the set's
  frames and matches that are spoiled now. `prefer`, `exclude` and `have` are the manifest's.
- `complete` is true exactly when every need is full, no frame has been withdrawn, and no match is invalidated,
  at every level, delivered or not. The needs are those that it was made with, even if a curator has since
  asked for more.
- The manifest that's kept is the one that was shown. Its owner can open it and nobody else can. What you
  get when you open one doesn't depend on anyone else's manifests.

**Proved, of every route, including any that's added later:**

- A frame's record and the record of its file are never altered or removed. Nor is a withdrawal.
- No two frames that haven't been withdrawn have files with the same SHA-256.
- No write puts a second frame of one exposure in use.
- No new frame has a filter that fails the check for hidden characters. Which those are is tested, on all of Unicode.
- Each new frame's start, and each new change's time, is in the years 0000 to 9999.
- Each kind that a frame has, or that another kind needs, is defined and is never removed. No kind needs
  itself, even through others.
- A manifest is only stored if it has every level that it chose, and no withdrawn frame or invalidated match.
- Members add and remove only their own manifests, and none is edited. But an admin who removes a member
  deletes that member's manifests too.

**Proved, of the check for copies that an upload goes through:** a file or an exposure that's already
stored only passes if `corrects` names a withdrawn frame with those bytes or of that exposure. A new file
of a new exposure passes exactly when it has no `corrects`.

**Proved, of the check on a kind's `needs`:** it only refuses a kind that isn't defined, or one that would
need itself. That a valid definition is then accepted is only tested.

**Where the proofs stop.** They're about calls that return, so they don't rule out a panic or a search
that runs out of time. They take the library's word for its tables and indexes, for hashing, and for who
is signed in. They end at the record that's handed to the JSON writer, and trust the few lines that
pass it on. The rules for every route are about what a change does, so they don't vouch for rows that
were put in the data folder by other means.

**Some rules are checked at each write, and not proved.** Those are the caller's role, the quota of manifests,
and that a logged change isn't edited. The rules for every route are checked at each write as well as proved,
apart from the one on what a stored manifest holds. Each manifest is checked for new withdrawals and changes
as it's saved.

**These are only tested:**

- A request is read rightly, and a valid upload, change or withdrawal is accepted and stored as it was sent.
- The route for uploads obeys the check for copies, `corrects` has to be the last uploaded frame, and a refusal
  names the right error and frame.
- A request for a manifest gets the first refusal that fits, and an unknown frame in `exclude` or `have` is refused.
- A set begins with the selected exposures, and goes on a level at a time. `exclude`, `have` and `passed_over`
  are in order, and no entry of `passed_over` comes twice.
- The JSON that's sent is right, and so are each file's `url` and `path`, the lists and their pages, and
  `file_count`. A download has the bytes that were uploaded.
- No other route gives away someone's manifests. The same scene is played with and without one.
- Only the right `Join-Code` passes, and the code is in no reply or log. It's proved that `POST /join` signs
  nobody up until that check has passed.
- A shortage is `interrupted` just when no upload cures it.
- Only an admin changes a role or removes someone else, and is still an admin afterward.
- The rules hold through races, crashes, disk faults and a full store.
- A long log of changes doesn't slow a manifest, and `"complete"` keeps within bounds on its time and memory.

Matching and uploads are also tested against slow models, on generated cases. test/run.py tries the built
server with the largest manifests, a year of frames, a chain of 1,000 kinds, a long log and a full store.
test/readme.py runs the example above.

## Settings

The server listens on `HOST` (127.0.0.1) and `PORT` (8080), and keeps everything in the folder `DATA` (data/).
To serve it under a name, list that in `HOSTS`. `ADMIN_NAME` and `ADMIN_PASSWORD` give it its first admin. If
no admin is left, start it with a new `ADMIN_NAME`.

**To keep strangers out,** set `JOIN_CODE`. `POST /join` then needs exactly that value in a `Join-Code`
header. Otherwise it gets 403 `join_code`, even for a name that's taken. Logging in never needs the code,
so change it when you remove a member who knows it. Wrong guesses aren't limited, so make it long and
random. The server won't start if it's empty, or can't go in a header, as with a space at either end.
Without the setting, anyone may join, and so could use up the room for manifests.

## The API

`POST /join` and `POST /login` take a `name` and a `password`. The rest, apart from
`GET /healthz`, need the token that comes back. A new member is an astronomer. The roles are
astronomer, operator, curator and admin, and each includes the ones before it. An admin may demote or remove
any other admin, but gets 403 `outranked` for their own id. Even the last one may leave by `DELETE /me`. That needs
the member's `password` once their session is ten minutes old.

| Request | Role | What it does |
|-|-|-|
| `PUT /instruments/:instrument/kinds/:name` | curator | Defines or replaces a kind. An instrument exists once it has one |
| `GET /kinds` | astronomer | Lists every instrument's kinds |
| `POST /instruments/:instrument/changes` | operator | Logs a change: `at`, `description` and `invalidates`, a list of kinds. Leave that out for all kinds |
| `GET /instruments/:instrument/changes` | astronomer | Lists them, oldest first |
| `DELETE /instruments/:instrument/changes/:id` | curator | Retracts a change that was logged by mistake |
| `POST /frames` | operator | Stores the body as a frame. The query has `instrument`, `kind`, `name`, `start`, `exposure_seconds`, `filter` and `temperature` in °C |
| `GET /frames` | astronomer | Lists the frames of an `instrument` and a `kind` by start. `filter`, `from` and `until` narrow it |
| `GET /frames/:id`, `GET /frames/:id/file` | astronomer | A frame's record, and its file |
| `POST /frames/:id/withdrawal` | operator | Withdraws a frame for good, with a `reason` |
| `POST /manifests` | astronomer | Makes and keeps a manifest for the frames in `exposures`. It also takes `prefer`, `exclude` and `have` |
| `GET /manifests`, `GET /manifests/:id`, `DELETE /manifests/:id` | astronomer | Lists, shows and deletes your own |
| `GET /members`, `PUT /members/:id/role`, `DELETE /members/:id` | admin | Lists members, gives one a `role`, or removes one |
| `POST /logout`, `DELETE /me` | astronomer | Ends your session, or your account |

Times are RFC 3339. A list has `items` and `next`, and takes `limit` and `cursor`, which is the `next`
of the page before. A refusal has an `error` code and a `message`. In a query, write `+` as `%2B`, or
the filter `H+K` is stored as `H K`.

An upload gets 400 `bad_request`, with a `field` of `filter`, if its filter has a control character, any
white space but the plain space, U+200B to U+200D, or U+FEFF. A frame's `start` or a change's `at` gets the
same error, with that `field`, if it's outside the years 0000 to 9999 in UTC.

A write that repeats an `Idempotency-Key` header isn't done twice. It gets the first reply, or 409
`already_done` if that was large. So to learn whether a withdrawal or a change has spoiled a manifest, `GET` it.

**A kind** has `needs`, the kinds that calibrate it. The rest applies when this kind is the one that's
needed: `frames` is how many are required (1 by default), and `matching` is what each must share with
the frame that it calibrates. That may have `same_filter`, and the largest allowed differences
`degrees_apart`, `exposure_seconds_apart` and `days_apart`. What it leaves out isn't tested.

**A manifest** has:

- `files`: each frame that's delivered, once, with its `url`, `sha256`, `bytes`, a unique `path` to save
  it at, and its `references` by kind. `total_bytes` adds them up.
- `left_out`: each `frame` of the set that isn't in `files`, with its `references`, in no set order.
- `lacking`: each `frame` that's short of a `kind`, with how many were `required` and `found`, the
  `matching` rule, and the `last_change` and `next_change` that a reference has to lie between.
  `interrupted` is true if that `next_change` is at or before the frame's end. **No upload cures such a
  shortage,** since nothing of that kind can suit the frame. If the change was logged by mistake, have a
  curator retract it. If the frame is a reference, steer round it.
- `withdrawn` and `invalidated`: the set's frames that have been withdrawn since it was made, and the
  matches that a change has since been logged across.
- `complete`: true if those three lists are empty.
- `prefer`, and `exclude` and `have` with each id once, in the order given.
- `passed_over`, which tells operators what to take next. It has an entry for each need of a delivered file,
  named by `frame` and `kind`, that left out a suitable frame which is nearer than one that it chose.
  `reference` is the nearest such frame, and `lacks` lists the kinds of which too few ready frames suit it.
  Entries follow the order of `files`, and then of `needs`. With `"nearest"` there are none.

A kept manifest never chooses again, so later uploads don't join it. Its `prefer`, `exclude`, `have` and
`passed_over` stay as they were made, and it goes on leaving out the same frames.

**To steer round references that you can't use,** give `POST /manifests` either of these, or both:

- `exclude` lists up to 500 frame ids. For this manifest alone, those frames suit nothing, at any level.
  A repeat is ignored, but counts toward the 500. A withdrawn frame may be listed.
- `prefer` is `"nearest"`, the default, or `"complete"`. A frame is *ready* if, for each kind that it needs,
  at least the required number of the frames that suit it are ready. With `"complete"`, each need takes the
  nearest ready frames that suit, and if those are too few, fills up with the nearest others. They're still
  listed nearest first. Each need is decided by itself, and a selected exposure is delivered, ready or not.

**To leave out what you've already downloaded,** list those frames' ids in `have`. It and `exclude` may
list 500 between them, counting repeats.

- References are chosen just as without it. One that you have is still named in `references`, and counts
  toward that need. But it isn't in `files`, `total_bytes` or the list's `file_count`.
- Nothing else is left out. Its own references are delivered, at every level, unless you list them too.
  They're the ones that suit it today, which may not be those that it came with, and `left_out` names them.
- A selected exposure is always delivered. Listing a frame that the manifest has no use for, even a
  withdrawn one, changes none of its files.
- **`lacking`, `withdrawn`, `invalidated` and `complete` still cover every level,** so they may name frames
  that aren't in `files`. If a flat that you have has no dark, the set isn't complete.

The first row that fits a request refuses it, and keeps no manifest.

| The request | Gets |
|-|-|
| Has another `prefer` | 400 with a `field` of `prefer` |
| Excludes more than 500 ids | 400 with a `field` of `exclude` |
| Lists more than 500 in `exclude` and `have` together | 400 with a `field` of `have` |
| Excludes a frame that it selects | 400 with a `field` of `exclude` |
| Selects a frame that's unknown or withdrawn | 409 `unknown_frame` or `withdrawn`, with the first such `frame` |
| Excludes a frame that's unknown | 409 `unknown_frame`, with the first such `frame` |
| Lists a frame in `have` that's unknown | 409 `unknown_frame`, with the first such `frame` |
| Would make too large a manifest | 422 `too_large` |

**An exposure counts once.** Frames with the same instrument, kind and start, to the microsecond, are one
exposure, whatever their bytes, name, filter, temperature or length. To correct a frame's record or its
header, withdraw it, and upload it again with `corrects=ID` in the query. The first row that fits an
upload decides it, and one that's refused stores nothing.

| The upload | Gets | Whose `frame` is |
|-|-|-|
| Has the bytes of a frame in use | 409 `duplicate` | That frame |
| Has the bytes of withdrawn frames, and `corrects` isn't the last uploaded | 409 `withdrawn` | That last one |
| Is of an exposure that has a frame in use | 409 `duplicate` | The last uploaded of those in use |
| Has new bytes for a withdrawn exposure, and `corrects` isn't its last uploaded frame | 409 `withdrawn` | That last one |
| Has new bytes for a new exposure, and gives `corrects` | 409 `not_a_correction` | The one that it gave |
| Is any other | 201 | |

- A copy whose bytes and start both differ can't be recognized.
- A fast camera needs starts that are fine enough to differ.
- A mosaic goes in as one file, or as one instrument for each chip.

## Limits

### What it doesn't do

- No password can be changed or reset. If one leaks or is forgotten, the only cure is to remove the account,
  which deletes that member's manifests.
- A `Range` is only honored with `If-Range`, so `curl -C -` can't resume a download. To resume one, send the
  first reply's `ETag` in `If-Range`.
- A file whose header and start are both mended goes in without `corrects`, since it has new bytes and is a
  new exposure. With `corrects`, it gets 409 `not_a_correction`.
- A kept manifest stays complete after a curator tightens the rules. Only a new one follows them.
- A filter may still hide a character that isn't on the API's list, such as U+2060. It then looks like
  another filter, and doesn't match it.

### Sizes

The body of `POST /manifests` may have 262,144 bytes, a file 4 GiB, and any other body 65,536 bytes. White
space counts, and a larger one gets 413 `too_large`.

An instrument may have 1,000 kinds, each of which needs up to 20 others, and requires up to 1,000 frames.
A manifest may select 1,000 exposures. Its size may be 100,000. That's its files, their needs, their
references, its entries of `passed_over`, and the distinct ids in `exclude` and in `have` added up. A member
may keep manifests of 1,000,000 in all, where each counts 100 more than its size.

What `have` leaves out doesn't count toward the 100,000, so a set that's too large may fit with it. But
those frames are kept, to be accounted for. With them a manifest's size may be 200,000, and that's the
size that counts toward the member's total. One near both limits, with 90,500 files and 500 left out,
took 1 s, or 1.5 s with `"complete"`.

### Memory and time

Everything but the files is held in memory, up to `STET_MEMORY` or all that the machine has. New
manifests get 507 once 70% of that is in use, and uploads at 75%. Withdrawals and changes are still
taken then, though a large reply may get 503. Deleting manifests, or the members who keep them, makes room.

A need that can't be met looks at every frame that its filter, its `days_apart` and the changes allow, at
one or two million a second, and a request gets 503 after a minute. So give `days_apart` to a kind that has
many frames.

`"complete"` rates the frames that suit a need, nearest first, until enough are ready. So if the nearest set
is complete it rates no others, and the years between exposures cost nothing. **One limit remains.** A need
with too few ready frames rates every frame that suits it, and so on down. With no `days_apart` that may be
a whole large archive, and the request then gets 503 after a minute, or 500 `unsure` if one need takes about
a million ratings, which is more than a request's 256 MiB. Neither keeps a manifest.

| The archive | The request | `"nearest"` | `"complete"` |
|-|-|-|-|
| 1.1 million frames over ten years, with a `days_apart` of 7 | The first and last exposures | 0.002 s | 0.002 s |
| | 1,000 exposures | 0.2 s | 0.4 s |
| | 1,000 that each have a nearest flat with no dark | 1.1 s | 0.5 to 1 s |
| | 913, when no frame is ready | | 15 s |
| | A set of 50,000 files | 0.3 s | 0.7 s |
| The same, with no `days_apart` | The first and last exposures | 0.002 s | 0.002 s |
| | 1,000 exposures | 0.2 s | 0.3 s |
| | 1,000 that each have a nearest flat with no dark | | 4 to 6 s |
| | One, when no frame is ready | 0.2 s | 503 |
| 30,000 frames over a year, with a `days_apart` of 30 | 1,000 exposures, when few flats are ready | | 0.3 s |
| The same, with 366 | The same, or when no flat is ready | | 1.2 or 2.5 s |

slow/decade.py and slow/year.sh build those archives, and time most of these requests.

## Upgrading from an older build

**Back up before you upgrade.** Stop the server, and copy its data folder. This build opens the stores that
older ones wrote. But an older build may be unable to open a store once this one has written to it, and then
going back takes that copy.

What an older build stored stays as it was, even if it would be refused today.

- **The store may have several frames of one exposure.** They stay in use, and each counts until an operator
  withdraws it. `GET /frames` lists them next to each other.
- A frame whose filter hides a character can still be listed by that filter.
- A time outside the years 0000 to 9999 still reads as it did, as in `+010000-01-01T…`.
- A manifest keeps its files. If it was stored without `prefer`, `exclude`, `have` or `passed_over`, they read
  as `"nearest"` and empty lists.
- A manifest that was made with `have` may also leave out the frames below those. `left_out` lists them.

None of that is proved. test/older_stores.py tests it on stores that four older builds wrote.
