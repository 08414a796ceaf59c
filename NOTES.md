# Notes

## Open questions about the spec

None.

## Rules that must always hold

1. Whatever I prefer, each reference meets the curators' rule. None is matched across an instrument change
   that invalidates it, and a withdrawn frame is never newly chosen.
2. I get the nearest references that suit. If I prefer a complete set, ready ones come first, so my set is
   complete if any choice of suitable references would make it so.
3. A set is called complete only when every level has its required number of frames, and I'm told of each
   one that's lacking.
4. Nothing counts twice. A reference that several frames share is listed once, and no two frames in use have
   the same bytes. No upload puts a second frame of one exposure in use, even when two operators send it at once.
5. A withdrawn exposure comes back only by an upload that says it's a correction.
6. A frame that I excluded is nowhere in that manifest's set, and my excluding it affects no other manifest.
7. A new manifest delivers each frame of its set, at every level, except just those that I said I have and
   didn't select. What I have changes no choice of references, and hides nothing that's wrong with the set.
8. A file that the store accepted is never lost or altered, and nor is what was recorded about it.
9. A kind is defined before anything names it, and is never removed. None needs itself, even through others.
10. Only operators add frames and log changes, only curators set the rules, and my manifests are mine alone.
11. Only an admin changes a role or removes someone else, and neither ever leaves the store without an admin.
12. While `JOIN_CODE` is set, nobody joins without it. The code is in no reply or log.

## Other rules

- Nearness is the time between two frames' starts. Of two frames with the same start, either may be chosen,
  and neither is passed over for the other.
- A frame that I both have and exclude is excluded.
- A limit in `matching` includes its end.
- A frame that starts at the moment of a change comes after it.
- A change whose `invalidates` is an empty list is only a log entry.
- A need that's short still gets the frames that were found, and their own references.
- A frame of any kind may be selected.
- There's no proprietary period, so every member may download every frame.
- A withdrawn frame is still listed, and its file can still be downloaded.
- An empty file is refused.
- Instruments and kinds are named in lower case. Filters are compared exactly, so r isn't R.
- Temperatures and days have up to three decimal places, and exposure lengths up to six. More are refused, not rounded.
- A time is cut to the microsecond, and a leap second is read as the second after it.
- When a member leaves, their manifests are deleted, and what they added to the archive stays.
