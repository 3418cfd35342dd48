# Notes

## Open questions
- SPEC.md names no file formats. Shots are PNG, or binary PGM or PPM. Should JPEG and TIFF be read too? For now they have to be converted first.
- SPEC.md doesn't say what a gap is. Here it's a patch whose sharpness changes with focus, but which even in its best shot is much softer than the sharp parts of the stack.
- Should a gap fail the command? It's taken as a warning, so the picture is written and the exit code is 0.

## Rules that must always hold
1. Away from a join, every pixel is copied exactly from the shot that the map names.
2. A confident choice is the sharpest shot at that pixel, and the vote never overrules it.
3. A stack of identical shots returns that same picture.
4. A join only mixes the shots that meet there, so it's never brighter or darker than all of them.
5. If I skip a slice of the subject, I'm told between which shots, and a complete stack gets no warning.
6. My shots are never overwritten, and a damaged or mismatched shot is refused by name before anything is written.
