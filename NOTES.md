# Notes

## Open questions
- SPEC.md names no file formats. Shots are PNG, or binary PGM or PPM. Should JPEG and TIFF be read too? For now they have to be converted first.
- SPEC.md doesn't say what a gap is. Here it's a patch whose sharpness changes with focus, but which even in its best shot is much softer than the sharp parts of the stack. The thresholds need trying on real stacks.
- Should a gap fail the command? It's taken as a warning, so the picture is written and the exit code is 0.

## Rules that must always hold
1. Away from a join, every pixel is copied exactly from the shot that the map names.
2. A confident choice is the sharpest shot at that pixel, and the vote never overrules it.
3. A stack of identical shots returns that same picture.
4. A join only mixes the shots that meet there, so it's never brighter or darker than all of them.
5. If I skip a slice of the subject and it's plainly blurred, I'm told between which shots, and a stack whose shots overlap gets no warning.
6. My shots are never overwritten, and a damaged or mismatched shot is refused by name before anything is written.

## Other rules
- A pixel is away from a join if the map names one shot for the whole square within `--soften` pixels of it.
- The earlier shot wins a tie, in sharpness or in the vote.
- A vote needs 64 confident pixels, and widens its neighborhood until it has them or covers the picture. If no pixel is confident, each keeps its sharpest shot.
- Sharpness is measured on brightness alone. Alpha is copied and blended like any other channel.
- One shot is a stack too. The most is 65,535, which is the largest number that a PGM map can hold.
- A PGM or PPM shot's maximum has to be 255 or 65535.
- merged.png also keeps the first shot's print size, Exif data and transparent color. The other shots' profiles aren't compared with it.
- A shot that's different when it's read again for the blend is refused, so a shot can't be a pipe.
- A background that's still soft at an end of the stack counts as a gap there, even if it was meant to be soft.
- If the shots don't show which side of the best shot a gap is on, the advice says that it's a guess. With two shots, the guess is between them.
- If nothing changes with focus, or the picture is under 32 pixels either way, the advice says that it can't check, and not that there's no gap.
- The folder is created if it's missing, and earlier results are replaced. Each file is saved whole or not at all, but a run that fails while saving may leave some old and some new.
