# Notes

## Open questions
SPEC.md is a brief, so these were decided here. The owner may want another answer.

- **What slides in a transition?** Layers do, each by itself. If the whole screen slid, no caption
  could stay visible and no cover could slip, and there would be nothing to check.
- **What may be a cover?** Only a solid color. A picture or a video may have see-through pixels, or
  fail to load, and the service never sees it.
- **What if a region is marked private while a release that shows it is live?** The release stays
  as it was checked, until the streamer replaces or withdraws it. Otherwise any helper could take
  the stream off the air.
- **May a helper take a private mark off?** No, not even their own. A release would then pass its
  check, and the streamer would have no warning.

## What must always hold
1. The audience never sees a pixel of a private region: not in the wide edition or the vertical
   one, and not for one frame of a transition.
2. A layer that can be seen through never counts as a cover, however deeply it's nested.
3. My captions stay whole and readable, in every layout and transition that has them.
4. Nothing goes live until all of it has been checked as it is now, including every layout that
   contains a scene that changed.
5. Only I release, and what goes live is the draft that I named.
6. My broadcasting client gets only what I released, and never a draft.
7. Only my helpers and I can see or change my draft, and only I can take a private mark off.
