# Notes

## Open questions
- Should a retry of a superseded release or restore stay refused? A refusal isn't kept under its
  `Idempotency-Key`, so a client that retries by itself after the streamer went off the air would put
  them back on. For now, each retry of a refused request counts as a new one.
- Should a marked source hold its old name again once a later holder is deleted? If the streamer
  reuses `desktop` for an unmarked source, a helper can rename that, delete it and save a new
  `desktop`. For now, only the last source that was renamed from a name can hold it.

## What must always hold
1. The audience never sees a pixel of a private region: not in the wide edition or the vertical
   one, and not for one frame of a transition. My client is never sent a frame that exposes a pixel
   which is marked private now, or was when I released.
2. A layer that can be seen through never counts as a cover, however deeply it's nested.
3. My captions stay whole and readable, in every layout and transition that has them.
4. Nothing goes live until all of it has been checked as it is now, including every layout that
   contains a scene that changed.
5. Only I release, and what goes live is the draft that I named, or a past release that I named.
6. My broadcasting client never gets a frame that I didn't release. What's withheld is all that it
   learns of the draft, and it learns nothing of past releases.
7. Only my helpers and I can see or change my draft.
8. No mark comes off or gets weaker unless I ask for that, and then only from the revision that I
   named.
9. Going back puts on the air only frames that I released before, exactly as they were, and none
   that exposes a pixel which is private now.
10. A kept release never changes, and only my helpers and I can see one that isn't live.
11. An edition that both the draft and a release have, and that `affected` doesn't list, gets the
    same frames if I release that revision.
12. A rename is all or nothing: no layer in the draft is left showing the old name.
13. Every edition of the draft that could be drawn before a rename has the same frames afterwards,
    apart from the name, and passes or fails its check as it did.
14. A source's private marks apply to a release under each name that it has had since that
    release's revision, and no other.
15. A helper never gives another source a name that a marked source holds.
16. Nothing that I sent earlier undoes my going off the air, or a later release.

## Other rules
- An unsafe or unfinished edit is saved, and shows up as a finding. Only a release is refused.
- If two people edit the same part, the later edit wins, unless it would take a mark off.
- `unmark` and `revision` are read only when a source is saved or deleted, and `reuse` only when one
  is saved or renamed. An empty or repeated one gets 400, as does a `revision` that's negative
  or doesn't fit in 64 bits.
- A deleted source that's saved again holds its old names again.
- A held name is refused ahead of `over_quota`, and after a rename's other refusals.
- A source that reuses an old name is matched by that name too, so two sources' marks can apply to
  one released source. Swapping two names can therefore withhold editions until the next release.
- If several sources were deleted under one name, saving it again brings back the former names of
  them all. Saving over a source that has been renamed to that name brings back none.
- A renamed source keeps its place in the draft's `sources`.
- An edit's `recheck` is null if it took over 2 seconds, or if another edit was saved meanwhile.
- A finding lists at most 20 faults. The frame's preview has them all.
- A check that takes over 2 minutes fails with 503 or 504, and releases nothing.
- A retry under the same `Idempotency-Key` gets the first reply while its sender is in that studio,
  whatever happens in others. If the reply wasn't kept, it gets 409 `already_done`.
- A fetch starts again if a mark is added while its frames are being worked out.
- A stored release that a later version of this program finds unsafe by its own marks gets 409
  `unsafe` too, but `withheld` lists only what the draft's new marks hold back.
- A release or a restore replaces the whole of what's live, and the 10 newest are kept.
- A request arrives when the server has read all of it. Two that arrive at almost the same moment
  may count in either order.
- A `DELETE /release` that's overtaken by a later release gets 204, and leaves that release live.
- A retry that gets its first reply supersedes nothing.
- A restore's check starts again if a private mark that the old release lacks is added, changed or
  taken off meanwhile. The 2 minutes are for all of its tries.
- A helper who tries to restore gets 403, whether or not the studio keeps that id.
- An empty `since` is an id that isn't kept, so it gets 404. A repeated one gets 400.
- A part whose marks or layers are only in another order counts as changed.
- A helper can't take off even a mark that they added.
- A helper may add a source.
- Only a solid color covers. A picture or a video may have see-through pixels, or fail to load.
- Opacity applies to each piece of a nested scene by itself, so fading a scene uncovers its panels.
- During a transition, layers are stacked as in the new layout, and one that's leaving stays just
  above the moving layer that it was above. A cover is a pixel larger all round while it or any
  scene around it changes size.
- A layer that nesting puts over 1,000,000 pixels from the screen's corner is a flaw.
- A studio has at most 100 helpers and 100 keys. A helper is added without being asked.
- Ten minutes after logging in, making a key or deleting the account takes the password.
- Deleting an account deletes its studio, its releases and its keys.
- A reply of up to 1 MiB is kept for a day under its `Idempotency-Key`. Once half of the server's
  memory is in use, nobody's replies of over 2,000 bytes are.
- A request's body may be 256 KiB, and an account may have 16 requests open at once.
