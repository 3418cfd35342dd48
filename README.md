# focusstack

Combines close-up photos that are focused at different distances into one sharp picture, and warns where the stack has a gap.

Build it with `stet release -o out/focusstack`, and give it shots in focus order, near to far or far to near. Add `--align` unless they're lined up already:

    $ out/focusstack --out beetle shots/*.png
    Gap: take another shot focused between shot 4 (shots/4.png) and shot 5 (shots/5.png).
      About 8% of the picture is soft, within x 256-927, y 192-607.

A shell sorts `10.png` before `2.png`, so pad longer numbers with zeros. It writes these files in the folder:

| File | What it holds |
|-|-|
| merged.png | The picture, with the shots' bit depth and channels, and the first good shot's color profile |
| map.pgm | The frame map. Each sample is the number of that pixel's shot, from 1, so a viewer shows the stack from dark to white |
| advice.txt | The advice that was printed. Positions are in pixels from the top left |
| moves.txt | Only with `--align`: how each good shot was moved |

| Option | Default | What it sets, from 0 to 64 pixels |
|-|-|-|
| `--radius N` | 4 | How far around a pixel its sharpness is measured. Raise it for noisy shots, and lower it for fine hairs |
| `--soften N` | 2 | How far the blend reaches on each side of a join. With 0, every pixel is an exact copy |

Shots are PNG (gray or RGB, with or without alpha, not interlaced) or binary PGM or PPM, at 8 or 16 bits. They all need the same size, channels and depth. Convert JPEG, TIFF and raw files first. A border that another program's aligning left can stay if it's transparent by an alpha channel. Crop off any other, since its edge looks sharp. A PNG that has a transparent color (a tRNS chunk) is refused, even if it's dark, so convert it to one with an alpha channel. The exit code is 0 even if there's a gap, 2 for a bad shot or command line, and 3 if the results can't be saved.

These are for 24-megapixel RGB shots, on four cores with AVX-512:

| Stack | Time | Memory |
|-|-|-|
| 40 8-bit PPM | 0.8 s | 150 MB |
| 31 16-bit PPM, one dark | 0.9 s | 200 MB |
| 41 8-bit PNG, one dark | 2.7 s | 230 MB |
| 60 16-bit PNG | 5.2 s | 410 MB |
| 300 8-bit PPM | 4.8 s | 590 MB |
| 20 8-bit PPM, with `--align` | 2 s | 420 MB |
| 20 noisy 16-bit PNG, with `--align` | 10 s | 660 MB |

If the folder above `--out` is missing too, the picture and the map are held in memory until they're complete, so that a refusal leaves no new folder.

## The backdrop
A flash never gives quite the same light twice, so a plain backdrop that the vote takes from many shots can come out as a patchwork. With `--backdrop N`, every pixel that has no confident choice takes shot N instead, even if no pixel at all is confident. The map names N there, and joins are softened as usual. Confident choices, the advice and the moves stay as they are. It takes about as long: at worst, shot N is read once more.

N is the shot's number as in the map and the advice, so it counts dark shots. Anything but a whole number from 1 to the number of shots is refused.

**Pick a shot in which the subject's outline is sharp.** Faint hairs and the subject's surroundings aren't always confident choices, so a blurred one can lose hairs and leave a halo.

- If shot N is left out as dark, the option has no effect, and the only sign is the usual line that names the shot. Pick another, or add `--keep-dark`.
- Where shot N is empty and another good shot isn't, the pixel gets the shot that it would without the option. With `--align`, that's a strip along the edge of any shot that was moved, so crop as the advice says, or pick the reference.
- **Keep the backdrop from burning out.** On a white card that clips in some shots, the noise in the others passes for detail, so `--backdrop N` takes only about a third of the card from shot N.
- A backdrop with grain or texture can have confident choices of its own, and those still come from their sharpest shots.

## Aligning
With `--align`, the middle good shot is the reference, or the earlier of two. It stays as it is, and every other good shot gets a move that lines it up with the reference. Each line of moves.txt has a good shot's number, its shift DX and DY, and its scale S:

    4 -3.00 2.00 1.00250

Those very numbers are the ones used. The moved shot's pixel x, y is an exact copy of the shot's pixel nearest to

    cx + S(x - cx) + DX,  cy + S(y - cy) + DY

where cx is (width - 1)/2 and cy is (height - 1)/2, and halves round up. If that's outside the shot, the pixel is empty, even in a stack without alpha. The picture, the map and the gap advice then come from the moved shots, so what's said of empty pixels below holds along their edges. Dark shots and 12-bit data are found before any move. These lines can follow the gap advice:

    Couldn't align: shot 6 (blank.pgm).
    Every shot covers x 3-195, y 2-97. Outside that, the picture may be soft.

A shot that can't be matched takes the move of the next good shot toward the reference, and is named unless it's an exact copy of that one. The second line says where to crop. It's left out if that's the whole picture, and is `No pixel is covered by every shot.` if there's nowhere.

Neighboring good shots may differ by a shift of 5% of the shorter side each way, 2% in scale and 15% in brightness. **The moves are an estimate,** which was tuned on simulated shots and hasn't been tried on a real camera's. There, neighbors that share detail usually end up within a tenth of a pixel of each other. These are its limits:
- Rotation isn't corrected, and nor is perspective or a part of the subject that moves by itself.
- Each shot is matched with one near it, so small errors add up toward the ends of the stack. Over 100 shots, the scale can drift by a few percent with no sign, so **leave `--align` off for a steady stack.**
- A shot that doesn't match its neighbor is tried with the three before that, and with the last that was linked to the reference. The search widens with the distance, but only as far as four steps' worth.
- If no shot links the two sides of a named one, as with a blank reference, each side is only lined up within itself.
- Across a skipped slice, shots may share only blur. They can then be a few pixels out without being named. So can a subject that has an outline but little texture, if its blur changes by several pixels from one shot to the next.
- On a small subject, a change of scale is left out unless it's plain. The subject is lined up, but the far corners of the backdrop may not be.
- Dust, hot pixels and a sensor's fixed grain don't move with the subject. If they're as strong as its detail, the shot can be left where it is without being named. A pattern that repeats can be matched a repeat out, and stripes can't show a shift along them.
- Detail of under about one 8-bit level isn't matched, and nor is any within about five pixels of an empty one. Shots under 16 pixels either way can't be matched, and those under about 64 often aren't. Shots of over 8 megapixels are matched at half their size or less, so a subject needs to be about 30 pixels across at 24 megapixels.

## Dark shots
A shot whose flash failed can stay among the files, anywhere in the list, so long as most shots are good. It's left out, and you get the picture, map and gap advice that you'd get without it. After that advice, a line names each such shot:

    Left out as dark: shot 3 (shots/3.png).
      If the flash didn't fail, merge again with --keep-dark.

A dark shot still counts in the numbering, and the advice names the good shots on either side of it. It usually costs no extra time, but if its top rows don't show that it's dark, those are read again from the good shots.

With `--keep-dark`, every shot counts as good, for the picture, the map and the advice. So take out any whose flash really failed, since it can then raise a warning or hide one.

**A shot is dark if it has less than 80% of the stack's brightness, however that's averaged:** its mean is under 80% of the median good shot's, and its root mean square is under 80% of the highest. It takes both because on a small bright subject, focus alone can change either. A stack that's dim throughout has no dark shot.

That's a guess from the whole frame, so it has limits:
- A shot at 80% or more is used like any other, as is one that's dark in only a small part of the frame. So are dark shots that make up most of the stack, since at least half of the shots are always kept.
- With a small subject on black, a failed shot can be missed if most of the frame's light is noise or room light, or if the shot is badly blurred and only partly dark.
- On black, a good shot can be left out if it loses over a fifth of the subject's light, to blown highlights or to blur that fades to pure black. With strong glints, that can be the sharpest shot, so use `--keep-dark`.

## Empty pixels
A pixel is empty if its alpha is 0. A shot is never chosen where it's empty, unless every good shot is, and a join mixes only the shots that have something to show. So the picture is only empty where all the good shots are. Neither the rim of an empty area nor the color hidden in it counts as detail. Such a stack takes up to twice as long, and about 4 MB more for each 24-megapixel shot.

- A pixel with any other alpha counts in full.
- Hidden colors do count toward a shot's brightness, so a wide black border can have it left out as dark.
- The advice doesn't look within 8 to 15 pixels of an empty one, or where a shot that may be the sharpest is empty. So it can miss a gap in a wide border, or beside a shot that's mostly empty or speckled with empty pixels.

## 12-bit data
Microscope cameras write 10-bit or 12-bit data in 16-bit files. **If no gray or color sample of a 16-bit stack's good shots is over 4095,** the map and the advice are what they'd be with those samples multiplied by 16. The picture is still made from your own samples, unscaled. Alpha doesn't count toward the limit, and dark shots are found before the scaling. Nothing is printed about it, and it takes about twice as long, since the shots are measured twice.

That's the only scaling, so it has limits:
- One sample of 4096 or more in a good shot turns it off for the whole stack, even if it's a hot pixel or the hidden color of an empty one. With `--keep-dark`, that can be in any shot. So 14-bit data isn't scaled.
- The factor is always 16, so 10-bit data is measured at a quarter of the range, and 8-bit data at a sixteenth.

In those cases faint detail can still be taken for noise, so scale the samples up to fill the range first.

## How it works
1. Vector filters measure the fine detail at each pixel (src/sharpness.stet), and a sliding window adds it up (src/window.stet).
2. The sharpest shot that isn't empty (src/mask.stet) leads at each pixel. That's a confident choice if it beats the dullest by more than noise would (src/contest.stet).
3. Every other pixel takes the shot that most of the nearest confident pixels chose, or the `--backdrop` shot, unless that's empty there (src/vote.stet).
4. Near a join, the shots are mixed by how much of the neighborhood each one has (src/weighing.stet, src/blend.stet), less the empty ones (src/hidden.stet).
5. Patches that are soft even in their best shot (src/verdicts.stet) show where a shot is missing (src/gaps.stet). Each shot's flash is allowed for first (src/lighting.stet), and retakes at one focus count as one shot (src/retakes.stet).

The shots are read side by side, a strip at a time (src/stack.stet), and only the parts that the vote needs are read again (src/render.stet). Step 1 also adds up each shot's light, which shows the dark shots (src/exposure.stet), and spots 12-bit data (src/twelve_bit.stet).

With `--align`, the shots are first read for their light (src/lineup.stet), and then for their detail at several sizes (src/pyramid.stet). Working outward from the reference (src/align.stet), a search proposes how two shots lie (src/search.stet), and that's refined (src/fit.stet). The steps above then read each shot through its move (src/moved.stet).

## What's proved, and what isn't
Each proof holds for every input, but covers only some steps of the merge. **Passing the right data from one step to the next is only tested.** That includes reading the options, fetching the right rows of the right shot, putting the pieces together in order, and writing the files.

Proved:
- **A confident choice is never overruled.** Given the shots' sharpness scores, the highest leads at each pixel, and that's a confident choice just if its lead beats the noise. The map names that shot there, whatever the vote or `--backdrop` says.
  - Only tested: measuring the sharpness, passing over shots that are empty, and who wins the vote.
- **With `--backdrop N`, the map names N at every other pixel,** except where shot N was found to be empty. If shot N is left out as dark, it isn't the backdrop.
  - Only tested: finding where it's empty, what those pixels take, and that the advice and the moves don't change.
- **Softening keeps to the shots that the map names,** at any width, depth and number of channels. The picture is made in small blocks, and in each:
  - Away from a join, a pixel is an exact copy from the shot that the map names.
  - At a join, no channel is brighter or darker than in all the shots that meet there.
  - If the named shot isn't empty at a pixel, the result isn't either, and stays within the range of the shots that aren't empty.
  - Identical shots give back their own pixels, even empty ones.
  - Only tested: the proportions of the mix, and that the map names a shot that isn't empty wherever there is one. For a block with a pixel that isn't confident in or near it, the copying and the mixing are proved, but choosing between them, and giving them the right shots and `--soften`, are only tested.
- **A plainly dark shot is left out, and a well lit one is kept.** Brightness has two measures here, the mean and the root mean square.
  - A shot is left out if by both measures it has at most 60% of the brightness of most shots, unless those are black.
  - A shot is kept if by either measure it has 80% of the brightest, or if it has 80% of the mean of most of the shots that are kept.
  - At least half are kept, in order and with no repeats, and the list of dark shots has exactly the rest.
  - If most shots have 80% of the highest mean, a shot is also left out if by both measures it has under 80% of most of those that are kept.
  - Only tested: what happens to any other shot, measuring the brightness, `--keep-dark`, and that a dark shot changes nothing else.
- **Moving a row copies the nearest pixels exactly,** by the formula under Aligning, and leaves it empty and all zero outside the shot. With no shift and a scale of 1, no pixel moves. The alpha that aligning adds comes off without changing another sample. The area to crop to has exactly the pixels that are inside every moved shot.
  - Only tested: finding the moves, that the reference gets none, and that moves.txt shows the ones that were used.
- **No file can crash the PGM and PPM reader,** even if it changes meanwhile, unless memory runs out. The same goes for reading a PNG's header.
  - Checked at run time: that the merge only asks for rows that are in the picture, and has room for them.
  - Only tested: the rest of the PNG reader, and all that's done with the rows afterward.
- **Nothing is written until the shots have been checked.** Given the earlier results, that check refuses any shot that's the same file as one of them, under any name.
  - Only tested: finding those results, and that the check catches every damaged or mismatched shot.

Nothing about the gap advice is proved.

Tested on generated pictures, against slow and plain versions:
- The whole merge, from the shots' bytes to the map and the picture, at radii and softenings from 0 to 64, and however the work is divided. That includes identical shots, empty borders, patches and specks, 12-bit data, moved shots, a backdrop shot, and a shot that's only seen to be dark further down.
- The filters, the sliding sums, each shot's light, the choices, the vote, the blend, and reading and writing PNG.

Tested on generated stacks:
- Through the whole command, each shot is either used or named as dark, shots at up to 60% brightness change nothing else but the numbering, and no shot of a small bright subject on black is left out.
- On a sloping subject, a stack whose shots overlap gets no warning. A skipped slice that blurs a band of half a tile by four pixels or more is named, or else the advice guesses at the other side of a shot beside it. A slice that's left off an end is named.
- With noise of up to 4 levels, a flash that varies by 8% either way and a backdrop that burns out, overlapping shots of a slope or of flat cards still get no warning. A skipped slice that's blurred by five and a half pixels or more is still named, or guessed at.
- With that noise and flash, a lone card that's blurred by six or more gets a gap, or the line that nothing is sharp.
- A skipped slice is also named in front of a large, soft wall, and if the shots beside it were retaken. Exact copies of shots only change the advice's numbering.
- With empty borders of up to 40 pixels, a stack whose shots overlap still gets no warning, and a skipped slice is still named. Hidden colors don't change the map, the advice or what the picture shows. 12-bit data gets the advice that it would if it were 16 times as bright.
- With `--align`, neighbors are matched to half a pixel at the limits of shift, scale and brightness, and on a plain backdrop. Blank and unrelated shots are named, and those beyond them are still aligned. Dark shots and hidden colors change no move, and identical shots come back as they were. The results equal those of merging shots that were moved as moves.txt says, and a skipped slice is still named.

Tested on examples: that a bad shot is refused, as is one with a transparent color, that the first of two is the one named, and that no shot is overwritten. A shot is also changed before each of a run's file operations in turn, and a refused run is checked for the folders that it leaves. A change that keeps a file's size and time is only noticed in a part that's read twice, by a 32-bit checksum. `--align` tells an exact copy by such a checksum of each row, and by its light.

Indexes and sums that aren't proved are checked at run time, apart from the sliding sums of detail, the tile and light sums and the offsets in the PNG decompressor's vector lanes, which are only tested.

## Limits of the gap advice
The gap advice is an estimate. It was tuned on simulated stacks, and hasn't been tried on a real camera's. It can miss a gap that blurs by less than about four pixels, that's narrower than a tile of 32x32 pixels, or that's smaller than a clump of three tiles. A tile doesn't count if it looks the same in every shot, because it's so blurred, so noisy or so dim, or because the shots are close together. So "No gap found." only speaks for the other tiles. With a very soft lens, a wider gap can be missed too. The advice can also take a smooth surface for a gap.

- **Noise** is allowed for up to a deviation of about 4 levels in 255, and about a quarter of the texture's own deviation. With more, or if the texture is all very fine, a gap can be missed or misplaced. Near that limit, it can take five or six pixels of blur to show one.
- **The side** of a flat part's best shot that it lies on often can't be seen. The advice then says that the direction is a guess.
- **The flash** may vary by 8% either way. It's taken to change the whole subject alike.
- **A backdrop may burn out,** if it does so at the top of the range: 255, 65535, or 4095 in 12-bit data. Clipping at any other level, as in 10-bit or 14-bit data, can still raise a false gap. In uneven light, a part of the subject that burns out itself, or is beside an area that does, may not be judged.

If no gap is found, but even the stack's sharpest parts are plainly blurred, you get this in place of "No gap found.":

    Can't check for gaps: nothing is sharp in any shot. Check that the shots reach the subject.

That's when they have less fine detail for their coarse than a clean edge does, by a fifth or more. It usually takes five or six pixels of blur, and more if the texture is all very fine, so a subject that's a little less blurred can still get "No gap found." A very soft lens, or a subject that's smooth all over, can get this line though no shot is missing.
