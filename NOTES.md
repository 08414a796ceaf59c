# Notes

## Open questions about the spec

1. **Should a reference that can't itself be calibrated be passed over?** The spec says "nearest
   suitable", so the nearest flat is chosen even if it has no dark and an older flat has. The
   manifest then reports the missing dark, and isn't complete.
2. **Who may join?** The spec doesn't say, so anyone who can reach the server may sign up as an
   astronomer and download any frame. There's no proprietary period.
3. **What becomes of a manifest when one of its frames is withdrawn, or a change is logged late?**
   "Never newly chosen" suggests that old choices stand. So it keeps its files, but says what has
   happened and is no longer called complete.

## Rules that must always hold

1. No reference is matched across an instrument change that invalidates it.
2. A set is called complete only when every level has its required number of frames.
3. A reference that several frames share is listed once.
4. A withdrawn frame is never newly chosen.
5. I get the nearest references that meet the curators' rules, and I'm told of each one that's lacking.
6. A file that the store accepted is never lost or altered, and nor is what was recorded about it.
7. Only operators add frames and log changes, only curators set the rules, and my manifests are mine alone.
