# Notes

## Open questions
None.

## Rules that must always hold
1. Away from a join, every pixel is copied exactly from the shot that the map names.
2. A confident choice is the sharpest shot that isn't empty at that pixel, and neither the vote nor `--backdrop` ever overrules it.
3. A stack of identical shots returns that same picture, however dark, and even with empty pixels or 12-bit data.
4. A join only mixes the shots that meet there, so it's never brighter or darker than all of them.
5. If I skip a slice of the subject and it's plainly blurred, I'm told between which shots, or that nothing is sharp. A stack whose shots overlap gets no warning. Both are also so with a flash that varies by 8% either way, or a backdrop that burns out. README.md gives the limits of that.
6. My shots are never overwritten, and a shot that's damaged, mismatched or has a transparent color (tRNS) is refused by name before anything is written, even if it's dark.
7. Without `--keep-dark`, a shot whose flash failed never raises a gap warning, hides one, or changes the picture, so long as most shots are good. README.md says which shots are taken to have failed.
8. An evenly lit stack has no shot left out, even if it's dim throughout, or shows a small bright subject on black. README.md gives the limit of that too.
9. No shot is left out as dark without my being told which.
10. The picture has no hole where any good shot has something to show.
11. With `--align`, the results are just what the moves in moves.txt give. The rules above then hold of the moved shots, except that dark shots and 12-bit data are found before any move. So a dark shot affects no move, and aligning makes no hole.
12. No shot is left unaligned without my being told which.
13. `--backdrop` changes no gap warning and no move.

## Other rules
These are the ones that neither SPEC.md nor README.md gives.

### The picture and the map
- Sharpness is measured on brightness alone. Alpha is copied and blended like any other channel.
- A vote needs 64 confident pixels, and widens its neighborhood until it has them or covers the picture. If no pixel is confident, each keeps its sharpest shot. The earlier shot wins a tie, in sharpness or in the vote.
- A pixel is away from a join if the map names one shot for the whole square within `--soften` pixels of it.
- Detail within two pixels of an empty one doesn't count, and the rest of a window stands for the whole. A shot with nothing left of its window isn't compared with the others, and is only named where they're empty or have no detail, or by the vote or `--backdrop`. If the vote's winner is empty at a pixel, that keeps its sharpest shot that isn't. A join leaves empty pixels out, and mixes the rest in their usual proportions. Where every good shot is empty, so is the picture, and the hidden colors are mixed as usual.
- The `--backdrop` shot is taken even where every good shot is empty. A number that isn't a shot's is refused before any shot is read.
- With an even number of shots, the median brightness is that of the brighter middle one. So of two shots, the darker can be left out.
- merged.png also keeps the first good shot's print size and Exif data. The other shots' profiles and Exif orientations aren't compared with it.

### The gap advice
- A gap is a patch whose sharpness changes with focus, but which even in its best shot is much softer than the sharp parts of the stack. Shots are compared as if they were lit alike, and detail that a brighter one loses by burning out isn't a change of focus.
- A gap is named by the good shots on either side of it, or else is before the first or beyond the last. A background that's still soft at an end counts as a gap there, even if it was meant to be soft, and a few faint tiles of it that favor the next shot don't move that gap to between the two.
- Soft tiles only show which side of their best shot a gap is on if its two shots are seen to be far apart. With just two shots, the guess is between them. A gap that's found where nothing is sharp is still named, as a guess.
- Shots in a row at the same focus, or within about half a pixel of blur, count as one, so a gap is never between them. That takes three tiles that are sharp in them, unless they're exact copies.
- Softness that's due to empty pixels isn't a gap. A shot with under a quarter of a tile clear of them is passed over there, and if it's beside the tile's best shot, the tile isn't judged. A shot that's empty throughout doesn't count.

### Aligning
- Empty pixels, their rims and their hidden colors aren't detail to match, and 12-bit data is matched as if multiplied by 16. An exact copy has the same samples, hidden ones included, in any file format.
- A shot is also named as unaligned if its move would add up to a scale under 0.00001 or over 1,000, or a shift of over 10 billion pixels. Shots beyond an unaligned one are still aligned if they can be.
- Rule 11's "no hole" is about the moved shots. If the reference is transparent at an edge and every other shot is moved away from there, the picture is empty there.

### Files
- A stack has from 1 to 65,535 shots, which is the largest number that a PGM map can hold. A PGM or PPM shot's maximum has to be 255 or 65535. A pipe or a device is refused without being opened. Of several bad shots, the first in the list is the one named.
- A shot, even a dark one, is refused if its size or time changes during the first pass, or a part that's read again is different or gone. A refused run saves no result, leaves no folder that it made, at any level, and removes none that was there.
- The folder is created if it's missing, and earlier results are replaced. Each file is saved whole or not at all, but a run that fails while saving may leave some old and some new.
