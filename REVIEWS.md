# Reviews

## 2027-01-09, of ed0d8c9
One bug was found. Each case below was seen on the built server. It starts from the draft in the
ticket "Let us rename a source": `desktop` has the private mark `mail`, `cap` has captions, `work`
shows both, `brb` shows the scene `card`, and `out` goes from `work` to `brb`. Ann is the streamer
and Bob is her helper.

### Bug: a source that's renamed to a deleted source's name gets that one's former names
**It takes safe editions off the air, and a good release can't be restored.**
1. Ann adds an unmarked 640×480 source `cam`, makes `card` show it over the whole scene, and
   releases.
2. Bob renames `cam` to `old`, and deletes `old`. Nothing is withheld.
3. Bob renames `desktop` to `old`.

- *Right:* nothing is withheld, and the release can be restored. README.md matches a released source
  with each source "that has had its name since that revision", and says that marks follow a rename
  "to no other released source". `desktop` was never called `cam`, and `cam` never had a mark.
  NOTES.md passes former names on only to a source that's deleted and *saved* again.
- *Seen:* both editions of `brb` and of `out` are withheld, and fetching `brb` gets 409 `unsafe`.
  Restoring the release gets 422, with `mail` of `cam` exposed. It stays so after `old` is renamed
  back to `desktop` and `cam` and `card` are saved as they were, when the changes list no difference
  at all. A new release ends the withholding, but the old one still can't be restored.

**It can also leave a private mark off what's live,** though that takes an odder sequence.
1. Ann releases, renames `desktop` to `pc`, and deletes `pc` with `?unmark=true`.
2. Bob renames `cap` to `pc`, and back to `cap`.
3. Ann saves `pc` again, with `mail` and a new private mark at 0, 0, 300, 300.

- *Right:* `work` wide and `out` wide are withheld, as they are without step 2. NOTES.md says that a
  source that's deleted and saved again under the same name still has its former names.
- *Seen:* nothing is withheld, and `work` wide is served with the marked area in view.

### For the owner to decide
These follow README.md and NOTES.md, but could hurt.
1. **Should a helper be able to put an unmarked source under a marked one's old name?** This is the
   open question in NOTES.md. Bob renames `desktop` to `spare`, saves an unmarked `desktop`, and
   makes `desk` show that with no lid. Ann's release gets 201, and her client is told to draw all of
   `desktop`, with nothing to say that the capture is now called `spare`. Her only hint is that the
   changes list `desktop` and `desk` as changed and `spare` as added. The same steps on `cap` get
   fully covered captions released, with `lost_captions` empty.
2. **Should saving a source under a name that was just renamed away be refused?** Bob renames
   `desktop` to `pc`. Ann, who hasn't seen that, saves `desktop` with a new private mark. She gets
   200, and `work` wide is withheld, so the mark seems to work. But she has made a second source
   that no layer shows. The draft checks as safe, and her next release shows the area that she
   marked. Her only hint in the reply is a recheck that checked nothing.
3. **Should swapping two names block going back for good?** With `cam` released as above, swapping
   `cam` and `desktop` withholds `brb` and `out`. NOTES.md says that this lasts until the next
   release. But restoring the earlier release still gets 422 after that, even once the names are
   swapped back, unless `brb` is left out or `mail` is taken off.
4. **Is it acceptable that crossing covers are this slow?** README.md names the gap. With 62 by 62
   crossing covers over 16 marks, each transition of 120 steps adds about 3 seconds to a release, and
   each fetch of one takes over a second. Thirty of them took 86 seconds to release.

### Also tried, with nothing wrong
- 16,800 random renames, marks and deletions, against a model of which source had which name. The
  bug above was the only difference.
- 1,200 random nested, cropped and sliding designs, with sources from 1 to 16,384 pixels wide,
  against a separate check in exact fractions. No served frame exposed a private pixel, each refused
  frame did, and a mark that was added after a rename withheld just the transitions that showed it.
- Studio routes as a helper, a stranger, a key and nobody. Misspelled, repeated, null and huge
  fields, odd names and paths, and frame numbers out of range. Deleting an account, whose keys and
  helpers lose access within milliseconds of the reply.
- A rename's retry after it was undone, after a restart and after its sender was dismissed. Eight
  callers renaming at once through five kills, with no acknowledged edit lost or half made.
- The largest draft: a release or a restore took 5 seconds, a rename 2 and the changes 1.5. A mark
  that was saved during a restore stopped it.
- A data file cut in half. The server starts from the edits before the cut, and logs what it dropped.

## 2027-01-09, of 0e8d955
No new bug was found. The code hasn't changed since the review above, so its bug and its questions
stand. This one looked at captions, the changes, slow requests, load and upgrades. Each case was seen
on the built server, and has the same people and draft as above unless it says otherwise.

### For the owner to decide
1. **Should `?unmark=true` take off a mark that the streamer hasn't seen?** Ann releases. Bob marks
   `chat` at 0, 0, 300, 300 on `desktop`, so `work` wide is withheld. Ann saves her older copy of
   `desktop` at 3840×2160, with `mail` doubled. She gets 409 `would_unmark`, as for any resize, and it
   names no mark. She adds `?unmark=true` and gets 200 with no findings. `chat` is gone, and `work`
   wide is served at once with that area in view, though she released nothing.
2. **Should going off the air stop a release or a restore that's still being checked?** With the
   largest draft, Ann starts a restore, and a second later sends `DELETE /release`. She gets 204 and
   her client gets `off_air`, but 6 seconds later she's on the air again. A release does the same,
   even if she has hung up on it. And a quick release that's sent during a slow restore gets 201, and
   is replaced by the restore 4 seconds later.
3. **Should a new mark be able to stop the client's polls?** This follows from the gap on crossing
   covers, but here the release gives no warning. An unmarked `desktop` under 62 by 62 crossing covers
   and two that hide half each, with 60 transitions of 120 steps, is released in 0.1 seconds. So is a
   layout `open`, which shows it bare. Ann then adds 16 large private marks. Fetching `open` gets 409,
   but `GET /broadcast` and `GET /release` get 504 after 2 minutes. So a client that already has
   `open` isn't told to stop showing it. README.md gives about 3 seconds for the largest.
4. **May an upgrade change a release's frames?** Rules 6 and 9 in NOTES.md say that the client gets
   only frames that were released. On the build of 135a108, Ann releases a pan across a nested scene
   that shows the unmarked source `notes`. Its middle frame is empty, by the bug that 9c32578 fixed.
   Today's build, on that data, fills that frame with `notes`, under the same release id and with
   nothing in `affected`. If `notes` has a private mark, the fetch gets 409 and `withheld` is empty,
   as NOTES.md says. Only that one fix was seen to do this, but any later change to the frames would.
5. **Should a layer slide if it shows another source in the new layout?** README.md says that a layer
   slides if both layouts have it "under the same path of layer names". Let `main` show `laptop` at
   0, 0, 960, 540 in one, and `phone` at 960, 540, 960, 540 in the other. Going left in 10 steps, one
   leaves and the other enters, and frame 5 is empty. That looks deliberate, but neither README.md nor
   NOTES.md says it.

### Also tried, with nothing wrong
- 16,400 random edits of nested, cropped and sliding designs, with 5,400 releases, 3,000 restores and
  300 kills among them. In 299,000 frames, the caption faults agreed with a separate check in exact
  fractions. Rechecks agreed with the whole check, and fetches with previews. Restores gave the same
  frames, and the changes since each kept release were right, with their order and `lost_captions`.
- Data from the builds of 135a108, 3ee16ff and 847efd3, then renamed, marked, restored and pushed out
  of the ten. Apart from item 4, the draft, keys, retries and frames carried over. Each older build
  then refused to start on the new data.
- The largest draft under 16 checks at once, which didn't slow another studio's client, and under 12
  busy clients, where a release took 11 to 18 seconds and none of 54,000 requests failed.
- A dismissal during an edit, and a logout or an account's deletion during a release. Each was
  refused. A release that was under way at SIGTERM was answered and saved.
- Full memory, where a mark, a dismissal, revoking a key and going off the air still worked, and a
  restore got 507. With every write to disk failing, a mark and going off the air both got 507 and
  changed nothing, and the mark could be saved once the disk worked again.
- README.md's examples as written, racing for the 100th key, 201 studios in `GET /helping`, odd
  member names and key labels, and one `Idempotency-Key` with and without `?unmark`.
