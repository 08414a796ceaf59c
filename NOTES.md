# Notes

## Open questions about the spec

1. **Should a reference that can't itself be calibrated be passed over?** The spec says "nearest
   suitable", so the nearest flat is chosen even if it has no dark and an older flat has. The
   manifest then reports the missing dark, and isn't complete.
2. **Who may join?** The spec doesn't say, so anyone who can reach the server may sign up as an
   astronomer and download any frame. There's no proprietary period. Someone with many accounts can
   also use up the memory for manifests, and then nobody gets a new one until an admin removes them.
3. **What becomes of a manifest when one of its frames is withdrawn, or a change is logged late?**
   "Never newly chosen" suggests that old choices stand. So it keeps its files, but says what has
   happened and is no longer called complete. It stays complete if a curator later asks for more frames.
4. **Are two files with the same instrument, kind and start one exposure?** Only files with the same
   bytes are taken for copies. So a dark that's uploaded again with an edited header counts twice, and
   can make a short set complete. Refusing it would also refuse a mosaic's chips, which start together.
5. **Should a retry say what's true now?** A request for a manifest that repeats an `Idempotency-Key`
   gets the first reply for a day, which says `complete` even if a file has since been withdrawn.
6. **Must a large selection work when no frame suits it?** With 150,000 darks, none that suits and no
   `days_apart`, 100 exposures take 12 s, and 1,000 get 503 and no account of what's lacking. Curing
   that takes an index by exposure length and temperature, or making `days_apart` required.

## Rules that must always hold

1. No reference is matched across an instrument change that invalidates it.
2. A set is called complete only when every level has its required number of frames.
3. A reference that several frames share is listed once, and no two frames that are in use have the same bytes.
4. A withdrawn frame is never newly chosen.
5. I get the nearest references that meet the curators' rules, and I'm told of each one that's lacking.
6. A file that the store accepted is never lost or altered, and nor is what was recorded about it.
7. Only operators add frames and log changes, only curators set the rules, and my manifests are mine alone.
8. Each kind that's needed is defined, and none needs itself, even through others.

## Other rules

- Nearness is the time between two frames' starts. Of two that are as near, the earlier is chosen.
  Of two with the same start, either may be.
- A reference is matched to the frame that it calibrates, so a flat's dark suits the flat, and not the
  science frame above it. References never come from another instrument.
- A limit in `matching` includes its end.
- A frame that starts at the moment of a change comes after it. One that's being exposed during a change,
  or ends at that moment, is matched with nothing by the kinds that the change invalidates.
- A change whose `invalidates` is an empty list is only a log entry.
- A need that's short still gets the frames that were found, and their own references.
- A frame of any kind may be selected, but selecting a withdrawn or unknown one refuses the request.
- A kept manifest is judged by the curators' rules as they were when it was made. Later uploads don't join it.
- A withdrawn frame is still listed, and its file can still be downloaded.
- A file with the same bytes as a stored one is refused, unless it corrects that withdrawn frame. So is an empty one.
- A kind has to be defined before anything names it, and is never removed.
- Instruments and kinds are named in lower case. Filters are compared exactly, so r isn't R.
- Temperatures and days have up to three decimal places, and exposure lengths up to six. More are refused, not rounded.
- A time is cut to the microsecond, and a leap second is read as the second after it.
- When a member leaves, their manifests are deleted, and what they added to the archive stays.
