# Notes

## Open questions
None.

## Rules that must always hold
1. Away from a join, every pixel is copied exactly from the shot that the map names.
2. A confident choice is the sharpest shot that isn't empty at that pixel, and neither the vote nor `--backdrop` ever overrules it.
3. A stack of identical shots returns that same picture, however dark, and even with empty pixels or 12-bit data.
4. A join only mixes the shots that meet there, so it's never brighter or darker than all of them.
5. If I skip a slice of the subject and it's plainly blurred, I'm told between which shots, or that nothing is sharp. A stack whose shots overlap gets no warning. Both are also so with a flash that varies by 8% either way, or a backdrop that burns out.
6. My shots are never overwritten, and a shot that's damaged, mismatched or has a transparent color (tRNS) is refused by name before anything is written, even if it's dark.
7. Without `--keep-dark`, a shot whose flash failed never raises a warning, hides one, or changes the picture, so long as most shots are good. README.md says which shots are taken to have failed.
8. An evenly lit stack has no shot left out, even if it's dim throughout, or shows a small bright subject on black. README.md gives the limit of that too.
9. No shot is left out as dark without my being told which.
10. The picture has no hole where any good shot has something to show.
11. With `--align`, the results are just what the moves in moves.txt give. The rules above then hold of the moved shots, except that dark shots and 12-bit data are found before any move. So a dark shot affects no move, and aligning makes no hole.
12. No shot is left unaligned without my being told which.
13. `--backdrop` changes no gap warning and no move.

## Other rules
- A gap is a patch whose sharpness changes with focus, but which even in its best shot is much softer than the sharp parts of the stack.
- For the advice, shots are compared as if they were lit alike, and detail that a brighter shot loses by burning out isn't a change of focus.
- For the advice, shots are compared on the part of each tile that's clear of empty pixels by 8 to 15 pixels. A shot with under a quarter of a tile clear is passed over there, and if it's beside the tile's best shot, the tile isn't judged. A shot that's empty throughout doesn't count for the gap advice.
- With an even number of shots, the median brightness is that of the brighter middle one. So of two shots, the darker can be left out.
- Shots in a row at the same focus, or within about half a pixel of blur, count as one for the advice, so a gap is never between them. That takes three tiles that are sharp in them, unless they're exact copies.
- A gap at an end of the stack is before the first good shot, or beyond the last.
- A pixel is away from a join if the map names one shot for the whole square within `--soften` pixels of it.
- The earlier shot wins a tie, in sharpness or in the vote.
- A vote needs 64 confident pixels, and widens its neighborhood until it has them or covers the picture. If no pixel is confident, each keeps its sharpest shot.
- With `--backdrop N`, every pixel that has no confident choice takes shot N, even if none at all is confident, and even where every good shot is empty. The next two rules are the exceptions. N counts dark shots too, and one that isn't from 1 to the number of shots is refused before any shot is read.
- If the `--backdrop` shot is left out as dark, the vote decides, as if the option weren't given. The run succeeds, and the usual line names the shot as dark.
- Where the `--backdrop` shot is empty and another good shot isn't, as along its edge with `--align`, a pixel gets the shot that it would without the option.
- A pixel is empty if its alpha is 0. Wherever some good shot isn't empty, the map names one that isn't. If the vote's winner is empty there, the pixel keeps the sharpest of those.
- Detail within two pixels of an empty one doesn't count, and the rest of a window stands for the whole. A shot with nothing left of its window isn't compared with the others, and is only named where they're empty or have no detail, or by the vote or `--backdrop`.
- Sharpness is measured on brightness alone. Alpha is copied and blended like any other channel.
- A join leaves empty pixels out, and mixes the rest in their usual proportions. Where every good shot is empty, so is the picture, and the hidden colors are mixed as usual.
- The lines about dark shots aren't gap warnings, so rule 7 allows them.
- Softness that's due to empty pixels isn't a gap.
- The reference is the middle good shot, or the earlier of two, and it stays as it is. A moved pixel is an exact copy of the nearest one, with halves rounded up, or is empty and all zero if that's outside the shot.
- "Aligning makes no hole" is about the moved shots. If the reference is transparent at an edge and every other shot is moved away from there, the picture is empty there.
- A shot that can't be matched takes the move of the next good shot toward the reference, and is named unless it's an exact copy of that one. Shots beyond it are still aligned if they can be.
- An exact copy has the same samples, hidden ones included, in any file format.
- A shot is also named as unaligned if its move would add up to a scale under 0.00001 or over 1,000, or a shift of over 10 billion pixels.
- Empty pixels, their rims and their hidden colors aren't detail to match, and 12-bit data is matched as if multiplied by 16.
- Without `--align`, moves.txt is neither written nor removed, so a shot may have that name.
- One shot is a stack too. The most is 65,535, which is the largest number that a PGM map can hold.
- A PGM or PPM shot's maximum has to be 255 or 65535.
- merged.png also keeps the first good shot's print size and Exif data. The other shots' profiles and Exif orientations aren't compared with it.
- Of several bad shots, the first in the list is the one named.
- A shot, even a dark one, is refused if its size or time changes during the first pass, or a part that's read again is different or gone. That saves no result.
- A refused run leaves no folder that it made, at any level, and removes none that was there.
- A shot can't be a pipe or a device, and one is refused without being opened.
- A background that's still soft at an end of the stack counts as a gap there, even if it was meant to be soft. A few faint tiles of it that favor the next shot don't move that gap to between the two.
- If the shots don't show which side of the best shot a gap is on, the advice says that it's a guess, and it may then be on the wrong side. Soft tiles only show a side if its two shots are seen to be far apart. With two shots, the guess is between them.
- If no gap is found, but even the stack's sharpest parts are plainly blurred, the advice says that nothing is sharp, in place of `No gap found.` A gap that's found in such a stack is still named, as a guess.
- If nothing changes with focus, or the picture is under 32 pixels either way, the advice says that it can't check, and not that there's no gap.
- The folder is created if it's missing, and earlier results are replaced. Each file is saved whole or not at all, but a run that fails while saving may leave some old and some new.
