# Notes

## Open questions
- **Is a complete leftover redundant when it's the beginning of a longer complete file?** It could
  be a newer save from which the last lines were cut. SPEC.md counts "the beginning of one" as
  redundant, so it's deleted, and the longer file stays.
- **Should one of several different complete versions be restored?** Times don't say which one the
  user wants, so none is restored, and all are set aside.
- **Should a complete leftover replace an original that's there but incomplete?** SPEC.md only
  restores missing originals, so the original stays as it is, and the leftover is set aside.

## Rules that must always hold
1. The only complete copy of my file is never deleted, even if the power fails during the cleanup.
2. A leftover is deleted only when its bytes equal a surviving complete file, or the beginning of
   one.
3. A temporary that's locked is left alone.
4. Nothing of mine is overwritten, and only leftovers are deleted or moved.
5. A missing file is restored only from a complete copy, and only if no other complete copy
   disagrees with it.
6. Whatever is set aside comes with an explanation.
7. Nothing changes unless I ask for it.
