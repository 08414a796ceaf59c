# Telescope Calibration File Matcher

An HTTP store for an observatory. Operators upload frames and log instrument changes, and curators
say what each kind of frame needs. An astronomer selects exposures, and gets a download manifest with
the nearest suitable references, those references' own, and an account of anything that's lacking.

## Running it

Build it with `stet build`, and start it with a first admin:

    ADMIN_NAME=root ADMIN_PASSWORD='a long password' tmp/main

It listens on `HOST` (127.0.0.1) and `PORT` (8080), and keeps everything in `DATA` (data/). To serve
it under a name, list that in `HOSTS`.

This defines three kinds for an instrument, uploads a frame of each, and asks for a manifest:

```sh
url=127.0.0.1:8080
field() { python3 -c "import json, sys; print(json.load(sys.stdin)['$1'])"; }
token=$(curl -s $url/login --json '{"name": "root", "password": "a long password"}' | field token)
api() { curl -s -H "Authorization: Bearer $token" "$@"; }

api -X PUT $url/instruments/ccd/kinds/bias --json '{"needs": [], "frames": 2}'
api -X PUT $url/instruments/ccd/kinds/flat \
  --json '{"needs": ["bias"], "matching": {"same_filter": true, "days_apart": 7}}'
api -X PUT $url/instruments/ccd/kinds/science --json '{"needs": ["flat"]}'
api $url/instruments/ccd/changes \
  --json '{"at": "2027-01-02T12:00:00Z", "description": "New cable", "invalidates": ["bias"]}'

upload() {  # kind, start and seconds. For a real file, send it with: -X POST -T FILE
  api --data-binary "pixels of a $1" \
    "$url/frames?instrument=ccd&kind=$1&name=$1.fits&start=$2&exposure_seconds=$3&filter=R&temperature=-100"
}
upload bias 2027-01-03T17:00:00Z 0
upload flat 2027-01-03T18:00:00Z 5
id=$(upload science 2027-01-03T23:00:00Z 300 | field id)

api $url/manifests --json "{\"exposures\": [\"$id\"]}" | python3 -m json.tool
```

The manifest lists all three files. It isn't complete, since the flat has one bias and needs two.

## The API

Anyone may `POST /join` or `POST /login` with a `name` and a `password`. The rest, apart from
`GET /healthz`, need the token that comes back. A new member is an astronomer. The roles are
astronomer, operator, curator and admin, and each includes the ones before it.

| Request | Role | What it does |
|-|-|-|
| `PUT /instruments/:instrument/kinds/:name` | curator | Defines or replaces a kind. An instrument exists once it has one |
| `GET /kinds` | astronomer | Lists every instrument's kinds |
| `POST /instruments/:instrument/changes` | operator | Logs a change: `at`, `description` and `invalidates`, a list of kinds. Leave that out for all kinds |
| `GET /instruments/:instrument/changes` | astronomer | Lists them, oldest first |
| `DELETE /instruments/:instrument/changes/:id` | curator | Retracts a change that was logged by mistake |
| `POST /frames` | operator | Stores the body as a frame. The query has `instrument`, `kind`, `name`, `start`, `exposure_seconds`, `filter` and `temperature` in °C |
| `GET /frames` | astronomer | Lists the frames of an `instrument` and a `kind` by start. `filter`, `from` and `until` narrow it |
| `GET /frames/:id`, `GET /frames/:id/file` | astronomer | A frame's record, and its file |
| `POST /frames/:id/withdrawal` | operator | Withdraws a frame for good, with a `reason` |
| `POST /manifests` | astronomer | Makes and keeps a manifest for the frames in `exposures` |
| `GET /manifests`, `GET /manifests/:id`, `DELETE /manifests/:id` | astronomer | Lists, shows and deletes your own |
| `GET /members`, `PUT /members/:id/role`, `DELETE /members/:id` | admin | Lists members, gives one a `role`, or removes one |
| `POST /logout`, `DELETE /me` | astronomer | Ends your session, or your account |

Times are RFC 3339. A list has `items` and `next`, and takes `limit` and `cursor`, which is the `next`
of the page before. A refusal has an `error` code and a `message`. A write that repeats an
`Idempotency-Key` header isn't done twice.

**A kind** has `needs`, the kinds that calibrate it. The rest applies when this kind is the one that's
needed: `frames` is how many are required (1 by default), and `matching` is what each must share with
the frame that it calibrates. That may have `same_filter`, and the largest allowed differences
`degrees_apart`, `exposure_seconds_apart` and `days_apart`. What it leaves out isn't tested.

**A manifest** has:

- `files`: each frame once, with its `url`, `sha256`, `bytes`, a unique `path` to save it at, and its
  `references` by kind. `total_bytes` adds them up.
- `lacking`: each `frame` that's short of a `kind`, with how many were `required` and `found`, the
  `matching` rule, and the `last_change` and `next_change` that a reference has to lie between.
- `withdrawn` and `invalidated`: the files that have been withdrawn since it was made, and the matches
  that a change has since been logged across.
- `complete`: true if those three lists are empty.

**To correct a frame's record,** withdraw it, and upload its file again with `corrects=ID` in the query.

## Limits

A file may have 4 GiB. An instrument may have 1,000 kinds, each of which needs up to 20 others, and
requires up to 1,000 frames. A manifest may select 1,000 exposures. Its size, which is its files, their
needs and their references added up, may be 100,000. A member may keep manifests of 1,000,000 in all,
where each counts 100 more than its size.

With 150,000 frames stored, a manifest of 1,000 exposures took 0.2 s, and one of 50,000 files 0.6 s. A
need that can't be met looks at every frame that its filter, its `days_apart` and the changes allow,
at about two million a second, and a request gets 503 after a minute. So give `days_apart` to a kind
that has many frames.

## What's proved, and what's tested

Proved, of every manifest that the matcher assembles:

- It has each selected exposure, and each reference that was chosen at any level. Every one of those has
  an entry for each kind that the curators say it needs.
- Each reference is of the right instrument and kind, meets the curators' rule, and counts once toward a need.
- No file in it was withdrawn.
- None of the changes that are found between a frame and its reference invalidates that reference. Looking
  up the changes between two times is only tested.
- It's judged complete only if every need has its required number of frames, and nothing has since been
  withdrawn or invalidated.

It's also proved that no route alters or removes a frame's record or its file, and that a kept manifest
can only be opened for its owner. A manifest holds its files by id, so it can't list one twice.

Checked as it runs: roles and ownership are checked again at every write, and a manifest is checked for
new withdrawals and changes as it's saved.

Only tested: that the references are the nearest, and that none is missed (against a slow model, on
generated archives); the JSON that's sent; the refusal of duplicate files and circular needs; and races,
crashes and disk faults. test/run.py tries the built server with the largest manifests.
