# Reviews

## 2027-01-09, of ed0d8c9
One bug was found. Each case below was seen on the built server. It starts from the draft in the
ticket "Let us rename a source": `desktop` has the private mark `mail`, `cap` has captions, `work`
shows both, `brb` shows the scene `card`, and `out` goes from `work` to `brb`. Ann is the streamer
and Bob is her helper.

### Bug: a source that's renamed to a deleted source's name gets that one's former names
**It takes safe editions off the air, and a good release can't be restored.**
1. Ann adds an unmarked 640×480 source `cam`, makes `card` show it over the whole scene, and
   releases.
2. Bob renames `cam` to `old`, and deletes `old`. Nothing is withheld.
3. Bob renames `desktop` to `old`.

- *Right:* nothing is withheld, and the release can be restored. README.md matches a released source
  with each source "that has had its name since that revision", and says that marks follow a rename
  "to no other released source". `desktop` was never called `cam`, and `cam` never had a mark.
  NOTES.md passes former names on only to a source that's deleted and *saved* again.
- *Seen:* both editions of `brb` and of `out` are withheld, and fetching `brb` gets 409 `unsafe`.
  Restoring the release gets 422, with `mail` of `cam` exposed. It stays so after `old` is renamed
  back to `desktop` and `cam` and `card` are saved as they were, when the changes list no difference
  at all. A new release ends the withholding, but the old one still can't be restored.

**It can also leave a private mark off what's live,** though that takes an odder sequence.
1. Ann releases, renames `desktop` to `pc`, and deletes `pc` with `?unmark=true`.
2. Bob renames `cap` to `pc`, and back to `cap`.
3. Ann saves `pc` again, with `mail` and a new private mark at 0, 0, 300, 300.

- *Right:* `work` wide and `out` wide are withheld, as they are without step 2. NOTES.md says that a
  source that's deleted and saved again under the same name still has its former names.
- *Seen:* nothing is withheld, and `work` wide is served with the marked area in view.

### For the owner to decide
These follow README.md and NOTES.md, but could hurt.
1. **Should a helper be able to put an unmarked source under a marked one's old name?** This is the
   open question in NOTES.md. Bob renames `desktop` to `spare`, saves an unmarked `desktop`, and
   makes `desk` show that with no lid. Ann's release gets 201, and her client is told to draw all of
   `desktop`, with nothing to say that the capture is now called `spare`. Her only hint is that the
   changes list `desktop` and `desk` as changed and `spare` as added. The same steps on `cap` get
   fully covered captions released, with `lost_captions` empty.
2. **Should saving a source under a name that was just renamed away be refused?** Bob renames
   `desktop` to `pc`. Ann, who hasn't seen that, saves `desktop` with a new private mark. She gets
   200, and `work` wide is withheld, so the mark seems to work. But she has made a second source
   that no layer shows. The draft checks as safe, and her next release shows the area that she
   marked. Her only hint in the reply is a recheck that checked nothing.
3. **Should swapping two names block going back for good?** With `cam` released as above, swapping
   `cam` and `desktop` withholds `brb` and `out`. NOTES.md says that this lasts until the next
   release. But restoring the earlier release still gets 422 after that, even once the names are
   swapped back, unless `brb` is left out or `mail` is taken off.
4. **Is it acceptable that crossing covers are this slow?** README.md names the gap. With 62 by 62
   crossing covers over 16 marks, each transition of 120 steps adds about 3 seconds to a release, and
   each fetch of one takes over a second. Thirty of them took 86 seconds to release.

### Also tried, with nothing wrong
- 16,800 random renames, marks and deletions, against a model of which source had which name. The
  bug above was the only difference.
- 1,200 random nested, cropped and sliding designs, with sources from 1 to 16,384 pixels wide,
  against a separate check in exact fractions. No served frame exposed a private pixel, each refused
  frame did, and a mark that was added after a rename withheld just the transitions that showed it.
- Studio routes as a helper, a stranger, a key and nobody. Misspelled, repeated, null and huge
  fields, odd names and paths, and frame numbers out of range. Deleting an account, whose keys and
  helpers lose access within milliseconds of the reply.
- A rename's retry after it was undone, after a restart and after its sender was dismissed. Eight
  callers renaming at once through five kills, with no acknowledged edit lost or half made.
- The largest draft: a release or a restore took 5 seconds, a rename 2 and the changes 1.5. A mark
  that was saved during a restore stopped it.
- A data file cut in half. The server starts from the edits before the cut, and logs what it dropped.
