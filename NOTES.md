# Notes

## What must always hold
1. The audience never sees a pixel of a private region: not in the wide edition or the vertical
   one, not for one frame of a transition, and not when I go back. That covers each pixel that's
   marked private now, or was when I released. A source's private marks apply to a release under
   each name that it has had since that release's revision, and no other.
2. A layer that can be seen through never counts as a cover, however deeply it's nested.
3. My captions stay whole and readable, in every layout and transition that has them.
4. Only I release, and what goes live is the draft that I named, or a past release that I named.
   Nothing goes live until all of it has been checked as it is now, including every layout that
   contains a scene that changed.
5. My broadcasting client never gets a frame that I didn't release, and going back gives it the old
   frames exactly as they were. The one exception is an upgrade, as README.md says under "Limits".
6. Only my helpers and I can see or change my draft, or see a past release that isn't live, and a
   past release never changes. What's withheld is all that my client learns of the draft, and it
   learns nothing of past releases.
7. No mark comes off or gets weaker unless I ask for that, and then only from the revision that I
   named.
8. A helper never gives another source a name that a marked source holds.
9. An edition that both the draft and a release have, and that `affected` doesn't list, gets the
   same frames if I release that revision.
10. A rename is all or nothing, and changes only the name. No layer in the draft is left showing the
    old one, and every edition that could be drawn has the same frames afterwards, apart from the
    name, and passes or fails its check as it did.
11. Nothing that I sent earlier undoes my going off the air, or a later release.

## Other rules
### Editing
- If two people edit the same part, the later edit wins, unless it would take a mark off.
- `unmark` and `revision` are read only when a source is saved or deleted, and `reuse` only when one
  is saved or renamed. An empty or repeated one gets 400, as does a `revision` that's negative
  or doesn't fit in 64 bits.
- A held name is refused ahead of `over_quota`, and after a rename's other refusals.
- Saving a source under a deleted one's name brings back the former names of every source that was
  deleted under it, and it holds them again. Saving over a source that has been renamed to that name
  brings back none.
- An edit's `recheck` is null if it took over 2 seconds, or if another edit was saved meanwhile.
- In the changes, a part whose marks or layers are only in another order counts as changed.
- An empty `since` is an id that isn't kept, so it gets 404. A repeated one gets 400.

### Drawing and checking
- Opacity applies to each piece of a nested scene by itself, so fading a scene uncovers its panels.
- During a transition, layers are stacked as in the new layout, and one that's leaving stays just
  above the moving layer that it was above. A cover is a pixel larger all round while it or any
  scene around it changes size.
- A layer that nesting puts over 1,000,000 pixels from the screen's corner is a flaw.
- A finding lists at most 20 faults. The frame's preview has them all.
- A check that takes over 2 minutes fails with 503 or 504, and releases nothing.

### What's live
- A release or a restore replaces the whole of what's live.
- A request arrives when the server has read all of it. Two that arrive at almost the same moment
  may count in either order. A retry that gets its first reply supersedes nothing.
- A `DELETE /release` that's overtaken by a later release gets 204, and leaves that release live.
- A restore's check starts again if a private mark that the old release lacks is added, changed or
  taken off meanwhile. The 2 minutes are for all of its tries.
- A helper who tries to restore gets 403, whether or not the studio keeps that id.
- A fetch starts again if a mark is added while its frames are being worked out.
- `withheld` lists only what the draft's new marks hold back, and not an edition that gets 409
  `unsafe` because an upgrade finds it unsafe by the release's own marks.

### Accounts and requests
- A studio has at most 100 helpers and 100 keys. A helper is added without being asked.
- Ten minutes after logging in, making a key or deleting the account takes the password.
- Deleting an account deletes its studio, its releases and its keys.
- A retry under the same `Idempotency-Key` gets the first reply while its sender is in that studio,
  whatever happens in others. A reply of up to 1 MiB is kept for a day, but once half of the
  server's memory is in use, nobody's replies of over 2,000 bytes are. If the reply wasn't kept, the
  retry gets 409 `already_done`.
- A request's body may be 256 KiB, and an account may have 16 requests open at once.
