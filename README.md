# focusstack

Combines close-up photos that are focused at different distances into one sharp picture, and warns where the stack has a gap.

Build it with `stet release -o out/focusstack`, and give it aligned shots in focus order, near to far or far to near:

    $ out/focusstack --out beetle shots/*.png
    Gap: take another shot focused between shot 4 (shots/4.png) and shot 5 (shots/5.png).
      About 8% of the picture is soft, within x 256-927, y 192-607.

A shell sorts `10.png` before `2.png`, so pad longer numbers with zeros. It writes three files in the folder:

| File | What it holds |
|-|-|
| merged.png | The picture, with the shots' bit depth and channels, and the first good shot's color profile |
| map.pgm | The frame map. Each sample is the number of that pixel's shot, from 1, so a viewer shows the stack from dark to white |
| advice.txt | The advice that was printed. Positions are in pixels from the top left |

| Option | Default | What it sets, from 0 to 64 pixels |
|-|-|-|
| `--radius N` | 4 | How far around a pixel its sharpness is measured. Raise it for noisy shots, and lower it for fine hairs |
| `--soften N` | 2 | How far the blend reaches on each side of a join. With 0, every pixel is an exact copy |

Shots are PNG (gray or RGB, with or without alpha, not interlaced) or binary PGM or PPM, at 8 or 16 bits. They all need the same size, channels and depth. Convert JPEG, TIFF and raw files first, and crop off any border that aligning left, since its edge looks sharp. The exit code is 0 even if there's a gap, 2 for a bad shot or command line, and 3 if the results can't be saved.

These are for 24-megapixel RGB shots, on four cores with AVX-512:

| Stack | Time | Memory |
|-|-|-|
| 40 8-bit PPM | 0.8 s | 150 MB |
| 31 16-bit PPM, one dark | 0.9 s | 200 MB |
| 41 8-bit PNG, one dark | 2.7 s | 230 MB |
| 60 16-bit PNG | 5.2 s | 410 MB |
| 300 8-bit PPM | 4.4 s | 550 MB |

## Dark shots
A shot whose flash failed can stay among the files, anywhere in the list, so long as most shots are good. It's left out without a message, and you get the picture, map and advice that you'd get without it. It still counts in the numbering, and the advice names the good shots on either side of it. It usually costs no extra time, but if its top rows don't show that it's dark, those are read again from the good shots.

**A shot is dark if it has less than 80% of the stack's brightness, however that's averaged:** its mean is under 80% of the median shot's, and its root mean square is under 80% of the highest. It takes both because on a small bright subject, focus alone can change either. A stack that's dim throughout has no dark shot.

That's a guess from the whole frame, so it has limits:
- A shot at 80% or more is used like any other, as is one that's dark in only a small part of the frame. So are dark shots that make up most of the stack.
- With a small subject on black, a failed shot can be missed if most of the frame's light is noise or room light, or if the shot is badly blurred and only partly dark.
- On black, a good shot can be left out if it loses over a fifth of the subject's light, to blown highlights or to blur that fades to pure black.

## How it works
1. Vector filters measure the fine detail at each pixel (src/sharpness.stet), and a sliding window adds it up (src/window.stet).
2. The sharpest shot leads at each pixel. That's a confident choice if it beats the dullest by more than noise would (src/contest.stet).
3. Every other pixel takes the shot that most of the nearest confident pixels chose (src/vote.stet).
4. Near a join, the shots are mixed by how much of the neighborhood each one has (src/blend.stet).
5. Patches that are soft even in their best shot (src/verdicts.stet) show where a shot is missing (src/gaps.stet).

The shots are read side by side, a strip at a time (src/stack.stet), and only the parts that the vote needs are read again (src/render.stet). Step 1 also adds up each shot's light, which shows the dark shots (src/exposure.stet).

## What's proved, and what isn't
Proved, for every input:
- Settling a row by the vote never changes a choice that's marked confident. Which choices are marked, storing them until then, and who wins the vote, are only tested.
- When a row of scores is compared with the best so far, a shot takes the lead exactly where it scores higher. Working out the scores is only tested.
- The blend's last step, which divides and rounds, can't leave the range of what was averaged, so equal samples come back exactly. Adding up the weighted samples is only tested.
- Given each shot's mean and root mean square brightness, a shot is left out if both are at most 60% of those of most shots, and those aren't 0. No shot is left out if by either measure the dimmest has 80% of the brightest, and never are all. Measuring the brightness, and merging just the shots that were kept, are only tested.
- No file can crash the reading of a PGM or PPM header. Fetching the file's bytes and rows is only tested.

Tested on generated pictures, against slow and plain versions:
- Away from a join, every pixel is copied exactly from the shot that the map names, and at a join it's within the range of the shots that meet there.
- A stack of identical shots returns that same picture.
- The filters, the sliding sums, each shot's light, the choices, the vote, the blend, and reading and writing PNG.

Tested on generated stacks, through the whole command: shots at up to 60% brightness change nothing but the numbering, and no shot of a small bright subject on black is left out.

Tested on examples: the gap advice, and that a bad shot is refused and no shot is overwritten. Indexes and sums that aren't proved are checked at run time, apart from the sliding, tile, light and weighted sums and the offsets in the PNG decompressor's vector lanes, which are only tested.

The gap advice is an estimate. It was tuned on simulated stacks, and hasn't been tried on a real camera's. It can miss a gap that blurs by less than about two pixels, or that's smaller than three tiles of 32x32 pixels, and it can take a smooth surface for a gap.
