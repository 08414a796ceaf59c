# Notes

## Open questions about the spec

None.

## Rules that must always hold

1. No reference is matched across an instrument change that invalidates it.
2. A set is called complete only when every level has its required number of frames.
3. A reference that several frames share is listed once, and no two frames that are in use have the same bytes.
4. A withdrawn frame is never newly chosen.
5. I get the nearest references that meet the curators' rules, of those that I haven't excluded. Ready ones
   come first if I prefer a complete set. I'm told of each one that's lacking.
6. A file that the store accepted is never lost or altered, and nor is what was recorded about it.
7. Only operators add frames and log changes, only curators set the rules, and my manifests are mine alone.
8. Each kind that's needed is defined, and none needs itself, even through others.
9. While `JOIN_CODE` is set, nobody joins without it. The code is in no reply or log.
10. No upload puts a second frame of one exposure in use, even when two operators send it at once.
    Frames with the same instrument, kind and start are one exposure.
11. A withdrawn exposure comes back only by an upload that says it's a correction.
12. If I prefer a complete set, and any choice of suitable references would make mine complete, I get a complete one.
13. No preference bends a curator's rule, matches across a change that invalidates, or chooses a withdrawn frame.
14. A frame that I excluded is nowhere in that manifest's files, and my excluding it affects no other manifest.
15. A frame that I have is never in `files`, unless I selected it.
16. Each frame of a new manifest's set, at every level, is either delivered or one that I said I have.
17. What I have changes no choice of references, and hides nothing that's wrong with the set.
18. Only an admin changes a role or removes someone else, and neither ever leaves the store without an admin.

## Other rules

- Nearness is the time between two frames' starts. Of two that are as near, the earlier is chosen.
  Of two with the same start, either may be.
- A reference is matched to the frame that it calibrates, so a flat's dark suits the flat, and not the
  science frame above it. References never come from another instrument.
- Unless a complete set is preferred, the nearest suitable reference is chosen, even if it's short itself
  and a farther one isn't.
- Of two frames with the same start, neither is nearer, so neither is passed over for the other.
- An excluded frame doesn't help another to be ready.
- A frame that I both have and exclude is excluded, and adds 2 to the size.
- A limit in `matching` includes its end.
- A frame that starts at the moment of a change comes after it. One that's being exposed during a change,
  or ends at that moment, is matched with nothing by the kinds that the change invalidates.
- A change whose `invalidates` is an empty list is only a log entry.
- A need that's short still gets the frames that were found, and their own references.
- A frame of any kind may be selected, but selecting a withdrawn or unknown one refuses the request.
- A kept manifest keeps its files, and is judged by the counts and other rules that it was made with.
  Later uploads don't join it.
- There's no proprietary period, so every member may download every frame.
- A withdrawn frame is still listed, and its file can still be downloaded.
- An empty file is refused.
- A kind has to be defined before anything names it, and is never removed.
- Instruments and kinds are named in lower case. Filters are compared exactly, so r isn't R.
- Temperatures and days have up to three decimal places, and exposure lengths up to six. More are refused, not rounded.
- A time is cut to the microsecond, and a leap second is read as the second after it.
- When a member leaves, their manifests are deleted, and what they added to the archive stays.
