# focusstack

In a close-up photo, only a thin slice of the subject is sharp. This command takes a stack of shots that are focused at different distances, and merges their sharp parts into one picture. It also warns you if the stack has a gap, which is a slice that no shot has in focus.

## Try it
Run these two commands at the top of this checkout. The first builds the program, and the second merges eight small shots that come with it.

    $ stet build -o out/focusstack
    $ out/focusstack --out out/example test/uneven/e?.pgm
    Gap: take another shot focused between shot 4 (test/uneven/e4.pgm) and shot 5 (test/uneven/e5.pgm).
      About 50% of the picture is soft, within x 64-191, y 0-63.

These shots skip a slice on purpose, so the middle of out/example/merged.png is soft, and the advice says where to focus one more. Positions are in pixels from the top left. A complete stack, such as `test/complete/?.pgm`, gets `No gap found.`

## Merging your own stack
Give the shots in focus order, from near to far or from far to near. A shell sorts `10.png` before `2.png`, so pad the numbers with zeros. The shots have to be PNG, PGM or PPM files of one size, so convert JPEG, TIFF and raw files first. A shot whose flash failed can stay among them, since it's left out and named.

| Option | What it does |
|-|-|
| `--out FOLDER` | It names the folder for the results, and is required. |
| `--align` | It lines the shots up first. Use it unless they're lined up already. |
| `--radius N` | It measures sharpness within N pixels, from 0 to 64. The default is 4. Raise it for noisy shots, and lower it for fine hairs. |
| `--soften N` | It blends N pixels on each side of a join between shots, from 0 to 64. The default is 2. With 0, every pixel is an exact copy. |
| `--backdrop N` | It takes plain areas from shot N, so that they don't come out as a patchwork. |
| `--keep-dark` | It uses every shot, even one that looks as if its flash failed. |

| Result | What it holds |
|-|-|
| merged.png | This is the picture. It has the shots' bit depth and channels, and the first good shot's color profile. |
| map.pgm | This is the frame map. Each sample is the number of that pixel's shot, counting from 1. |
| advice.txt | This is the advice that was printed. |
| moves.txt | This says how `--align` moved each good shot. A run without `--align` neither writes nor removes it. |

The exit code is 0 even if there's a gap. It's 2 for a bad shot or command line, and 3 if the results can't be saved.

## What's proved, and what's only tested
Where one shot is clearly the sharpest at a pixel, that's a *confident choice*. The other pixels are settled by a vote of the confident ones nearby. A *good* shot is one that isn't left out as dark, and a pixel is *empty* if its alpha is 0.

Each proof holds for every input, but covers only some steps of the merge. **Passing the right data from one step to the next is only tested,** from reading the options to writing the files. These things are proved:

- **A confident choice is never overruled.** Given the shots' sharpness scores, the highest leads at each pixel, and it's confident just if its lead beats the noise. The map names that shot, whatever the vote or `--backdrop` says. Measuring the sharpness, passing over empty shots and who wins the vote are only tested.
- **With `--backdrop N`, the map names N at every other pixel,** unless shot N is dark or was found to be empty there. Finding where it's empty, what those pixels take, and that the advice and the moves don't change are only tested.
- **Softening keeps to the shots that the map names.** Away from a join, a pixel is an exact copy from its shot. At a join, no channel is brighter or darker than in all the shots that meet there. If the named shot isn't empty at a pixel, the result isn't either, and stays within the range of those that aren't. Identical shots give back their own pixels, even empty ones. The proportions of the mix are only tested, as is that the map avoids an empty shot wherever it can. The picture is made in small blocks, and for one with a pixel that isn't confident in or near it, choosing between copying and mixing, and giving them the right shots and `--soften`, are only tested too.
- **A plainly dark shot is left out, and a well lit one is kept,** within the bounds under [Dark shots](#dark-shots). Measuring the brightness, `--keep-dark`, and that a dark shot changes nothing else are only tested.
- **Moving a row copies the nearest pixels exactly,** by the formula under [Aligning](#aligning), and leaves it empty and all zero outside the shot. With no shift and a scale of 1, no pixel moves. The alpha that aligning adds comes off without changing another sample, and the area to crop to has exactly the pixels that are inside every moved shot. Finding the moves, that the reference gets none, and that moves.txt shows the ones that were used are only tested.
- **No file can crash the PGM and PPM reader, or the reader of a PNG's header,** even if it changes meanwhile, unless memory runs out. That the merge asks only for rows that are in the picture, and has room for them, is checked at run time. The rest of the PNG reader, and all that's done with the rows afterward, are only tested.
- **Nothing is written until the shots have been checked,** and given the earlier results, that check refuses a shot that's one of them under any name. Finding those results, and catching every damaged or mismatched shot, are only tested.

**Nothing about the gap advice is proved.** It and `--align` are estimates that were tuned and tested on simulated shots, and haven't been tried on a real camera's. The tests draw stacks of slopes and flat cards, with noise, an uneven flash, a burnt backdrop, a soft wall, retakes, empty borders or a shaking camera. They check that overlapping shots get no warning, that a skipped slice is named or guessed at within the limits below, and that neighbors are aligned to half a pixel.

The whole merge is also tested on generated pictures against a slow, plain version, with dark shots, empty pixels, 12-bit data, moves and a backdrop. So are the filters, the vote, the blend, and reading and writing PNG. Refusals are tested on examples, which include shots that change during a run. Indexes and sums that aren't proved are checked at run time, except that the sliding sums of detail, the tile and light sums, and the offsets in the PNG decompressor's vector lanes are only tested.

## The fine print

### Shots
A PNG has to be gray or RGB, with or without alpha, and not interlaced. A PGM or PPM has to be binary. The shots may have 8 or 16 bits, but they all need the same size, channels and depth. A PNG that has a transparent color (a tRNS chunk) is refused even if it's dark, so convert it to one with an alpha channel.

If a shot changes during a run but keeps its size and time, that's only noticed in a part that's read twice, by a 32-bit checksum.

### The gap advice
The advice judges the picture in tiles of 32x32 pixels, and `No gap found.` only speaks for the tiles that it could judge.

- It can miss a gap that blurs by less than about four pixels, that's narrower than a tile, or that's smaller than a clump of three tiles. With a very soft lens, it can miss a wider one. It can also take a smooth surface for a gap.
- A tile isn't judged if it looks the same in every shot, because it's so blurred, noisy or dim, or because the shots are close together. If no tile is judged, or the picture is under 32 pixels either way, the advice says that it can't check.
- A tile that's much fainter than its neighbor is taken for that one's blur, and isn't judged. So **a blurred part up to two tiles wide, between sharp ones, can get `No gap found.`** In test/cards, the middle card is blurred by 6 pixels and is named, but at 7 it would be missed.
- Noise is allowed for up to a deviation of about 4 levels in 255, and about a quarter of the texture's own deviation. With more, or if the texture is all very fine, a gap can be missed or misplaced. Near that limit, it can take five or six pixels of blur to show one.
- It often can't be seen on which side of its best shot a flat part lies. The advice then says that the direction is a guess, and it may be wrong.
- The flash may vary by 8% either way. It's taken to change the whole subject alike.
- A backdrop may burn out, if it does so at the top of the range, which is 255, 65535, or 4095 in 12-bit data. Clipping at any other level, as in 10-bit or 14-bit data, can raise a false gap. In uneven light, a part of the subject that burns out, or is beside an area that does, may not be judged.

If no gap is found, but even the stack's sharpest parts are plainly blurred, you get this line instead:

    Can't check for gaps: nothing is sharp in any shot. Check that the shots reach the subject.

Plainly blurred parts have at least a fifth less fine detail for their coarse than a clean edge does. That usually takes five or six pixels of blur, and more if the texture is all very fine, so a subject that's a little less blurred can still get `No gap found.` A very soft lens, or a subject that's smooth all over, can get this line though no shot is missing.

### Dark shots
So long as most shots are good, you get the picture, map and gap advice that you'd get without the dark ones. They still count in the numbering, and a line after the gap advice names each. With `--keep-dark`, every shot counts as good, so take out any whose flash really failed, or it may raise a warning or hide one.

A shot is dark if its mean is under 80% of the median good shot's, and its root mean square is under 80% of the highest. It takes both, because on a small bright subject focus alone can change either. A stack that's dim throughout has no dark shot. This is a guess from the whole frame, so it has limits:

- A shot at 80% or more is used like any other, as is one that's dark in only a small part of the frame. So are dark shots that make up most of the stack.
- With a small subject on black, a failed shot can be missed if most of the frame's light is noise or room light, or if the shot is badly blurred and only partly dark.
- On black, a good shot can be left out if it loses over a fifth of the subject's light, to blown highlights or to blur that fades to pure black. With strong glints, that can be the sharpest shot, so use `--keep-dark`.

These bounds are proved, and what happens to any other shot is only tested:

- A shot is left out if by both measures it has at most 60% of the brightness of most shots, unless those are black. If most shots have 80% of the highest mean, a shot is also left out if by both measures it has under 80% of most of those that are kept.
- A shot is kept if by either measure it has 80% of the brightest, or if it has 80% of the mean of most of those that are kept.
- At least half are kept, in order and with no repeats, and the list of dark shots has exactly the rest.

### The backdrop
With `--backdrop N`, every pixel that has no confident choice takes shot N, even if no pixel at all is confident. Joins are softened as usual. N is the shot's number in the map and the advice, so it counts dark shots, and anything but a whole number from 1 to the number of shots is refused.

- Pick a shot in which the subject's outline is sharp. Faint hairs and the subject's surroundings aren't always confident choices, so a blurred one can lose hairs and leave a halo.
- If shot N is left out as dark, the option has no effect, and the only sign is the usual line that names the shot. Pick another, or add `--keep-dark`.
- Where shot N is empty and another good shot isn't, the pixel gets the shot that it would without the option. With `--align`, that's a strip along the edge of any shot that was moved, so crop as the advice says, or pick the reference.
- Keep the backdrop from burning out. On a white card that clips in some shots, the noise in the others passes for detail, so only about a third of the card comes from shot N.
- A backdrop with grain or texture can have confident choices of its own, and those still come from their sharpest shots.

### Aligning
With `--align`, the middle good shot is the reference, or the earlier of two. It stays as it is, and every other good shot is moved to line up with it. Each line of moves.txt, such as `4 -3.00 2.00 1.00250`, has a shot's number, its shift DX and DY, and its scale S. The moved shot's pixel x, y is an exact copy of the shot's pixel nearest to

    cx + S(x - cx) + DX,  cy + S(y - cy) + DY

where cx is (width - 1)/2 and cy is (height - 1)/2, and halves round up. If that's outside the shot, the pixel is empty, even in a stack without alpha, so the limits under [Empty pixels](#empty-pixels) hold along the moved shots' edges. These lines can follow the gap advice:

    Couldn't align: shot 6 (blank.pgm).
    Every shot covers x 3-195, y 2-97. Outside that, the picture may be soft.

A shot that can't be matched takes the move of the next good shot toward the reference. It's named unless it's an exact copy of that one, going by its light and a 32-bit checksum of each row. The second line says where to crop. It's left out if that's the whole picture, and is `No pixel is covered by every shot.` if there's nowhere.

Neighboring good shots may differ by a shift of 5% of the shorter side each way, 2% in scale and 15% in brightness. Simulated neighbors that share detail usually end up within a tenth of a pixel of each other. These are the limits:

- Rotation isn't corrected, and nor is perspective or a part of the subject that moves by itself.
- Each shot is matched with one near it, so small errors add up toward the ends of the stack. Over 100 shots, the scale can drift by a few percent with no sign, so **leave `--align` off for a steady stack.**
- A shot that doesn't match its neighbor is tried with the three before that, and with the last that was linked to the reference. The search widens with the distance, but only as far as four steps' worth.
- If no shot links the two sides of a named one, as with a blank reference, each side is only lined up within itself.
- Across a skipped slice, shots may share only blur, and can then be a few pixels out without being named. So can a subject that has an outline but little texture, if its blur changes by several pixels from one shot to the next.
- On a small subject, a change of scale is left out unless it's plain. The subject is lined up, but the far corners of the backdrop may not be.
- Dust, hot pixels and a sensor's fixed grain don't move with the subject. If they're as strong as its detail, the shot can be left where it is without being named. A pattern that repeats can be matched a repeat out, and stripes can't show a shift along them.
- Detail of under about one 8-bit level isn't matched, and nor is any within about five pixels of an empty one. Shots under 16 pixels either way can't be matched, and those under about 64 often aren't. Shots of over 8 megapixels are matched at half their size or less, so a subject needs to be about 30 pixels across at 24 megapixels.

### Empty pixels
A border that another program's aligning left can stay if its alpha is 0. Crop off any other, since its edge looks sharp. A shot is never chosen where it's empty, unless every good shot is, and neither the rim of an empty area nor the color hidden in it counts as detail.

- A pixel with any other alpha counts in full.
- Hidden colors do count toward a shot's brightness, so a wide black border can have it left out as dark.
- The advice doesn't look within 8 to 15 pixels of an empty one, or where a shot that may be the sharpest is empty. So it can miss a gap in a wide border, or beside a shot that's mostly empty or speckled with empty pixels.

### 12-bit data
Microscope cameras write 10-bit or 12-bit data in 16-bit files. If no gray or color sample of a 16-bit stack's good shots is over 4095, the map and the advice are what they'd be with those samples multiplied by 16. The picture is still made from your own samples, and nothing is printed about it. Dark shots are found before the scaling.

- One sample of 4096 or more in a good shot turns the scaling off for the whole stack, even if it's a hot pixel or the hidden color of an empty one. With `--keep-dark`, that can be in any shot. So 14-bit data isn't scaled.
- The factor is always 16, so 10-bit data is measured at a quarter of the range, and 8-bit data at a sixteenth.

In those cases faint detail can still be taken for noise, so scale the samples up to fill the range first.

### Time and memory
These are for 24-megapixel RGB shots, on four cores with AVX-512:

| Stack | Time | Memory |
|-|-|-|
| 40 8-bit PPM | 0.8 s | 150 MB |
| 31 16-bit PPM, one dark | 0.9 s | 200 MB |
| 41 8-bit PNG, one dark | 2.7 s | 230 MB |
| 60 16-bit PNG | 5.2 s | 410 MB |
| 300 8-bit PPM | 4.8 s | 590 MB |
| 20 8-bit PPM, with `--align` | 2 s | 420 MB |
| 20 noisy 16-bit PNG, with `--align` | 10 s | 660 MB |

12-bit data takes about twice as long. Empty pixels can too, and they take about 4 MB more for each shot. If a dark shot's top rows don't show that it's dark, those are read again from the good shots, and `--backdrop` may read its shot once more. If the folder above `--out` is missing, the picture and the map are held in memory until they're complete, so that a refusal leaves no new folder.

## Finding your way in the code
Each file in src/ begins by saying what it's for. These are the places to start:

| File | What it leads to |
|-|-|
| merge.stet | It runs the two passes over the shots. |
| stack.stet | The first pass measures each shot (observer.stet), and finds the confident choices (contest.stet). |
| render.stet | The second pass settles the other pixels (vote.stet), and softens the joins (blend.stet). |
| gaps.stet | It lists the steps of the gap advice. |
| align.stet | It finds the moves, which moved.stet applies. |

A module's tests are beside it, and the whole command's are in src/main.tests and src/command/. `stet test` runs them, and `stet prove` proves the claims. `stet release -o out/focusstack` does both in full, which takes about a quarter of an hour, and makes the build to ship. NOTES.md has the rules that a change has to keep.
