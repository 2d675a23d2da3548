# Notes

## Open questions
SPEC.md is a brief, so these were decided here. The owner may want another answer.

- **What slides in a transition?** Layers do, each by itself. If the whole screen slid, no caption
  could stay visible and no cover could slip, and there would be nothing to check.
- **What may be a cover?** Only a solid color. A picture or a video may have see-through pixels, or
  fail to load, and the service never sees it.
- **What if a region is marked private while a release that shows it is live?** The release stays
  as it was checked, until the streamer replaces or withdraws it. Otherwise any helper could take
  the stream off the air.
- **May a helper take a private mark off?** No, not even their own. A release would then pass its
  check, and the streamer would have no warning.

## What must always hold
1. The audience never sees a pixel of a private region: not in the wide edition or the vertical
   one, and not for one frame of a transition.
2. A layer that can be seen through never counts as a cover, however deeply it's nested.
3. My captions stay whole and readable, in every layout and transition that has them.
4. Nothing goes live until all of it has been checked as it is now, including every layout that
   contains a scene that changed.
5. Only I release, and what goes live is the draft that I named.
6. My broadcasting client gets only what I released, and never a draft.
7. Only my helpers and I can see or change my draft, and only I can take a private mark off.

## Other rules
- An unsafe or unfinished edit is saved, and shows up as a finding. Only a release is refused.
- If two people edit the same part, the later edit wins.
- An edit's `recheck` is null if it took over 2 seconds, or if another edit was saved meanwhile.
- A finding lists at most 20 faults. The frame's preview has them all.
- A check that takes over 2 minutes fails with 503 or 504, and releases nothing.
- A release replaces the whole of the last one. There's no history.
- A helper may add or widen a private mark, but not resize or delete a source that has one. They may
  change readable areas freely.
- Opacity applies to each piece of a nested scene by itself, so fading a scene uncovers its panels.
- During a transition, layers are stacked as in the new layout, and one that's leaving stays just
  above the moving layer that it was above. A cover is a pixel larger all round while it or any
  scene around it changes size.
- A layer that nesting puts over 1,000,000 pixels from the screen's corner is a flaw.
- A studio has at most 100 helpers and 100 keys. A helper is added without being asked.
- Ten minutes after logging in, making a key or deleting the account takes the password.
- Deleting an account deletes its studio, its release and its keys.
- A request's body may be 256 KiB, and an account may have 16 requests open at once.
