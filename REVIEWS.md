# Reviews

## 2027-01-07, at cdd6867

### Bug: when the flash varies, a gap is put between the wrong shots, or isn't told at all
Save this as stack.py. Each argument is a shot of a sloping subject: its focus, and then `x` and its brightness if that isn't 1. A step of 1 in focus is a pixel of blur (a Gaussian's deviation of half a pixel).

    import sys
    from math import exp, sin
    for n, shot in enumerate(sys.argv[1:], 1):
        focus, gain = map(float, (shot + "x1").split("x")[:2])
        fade = lambda x, w: exp(-(w * (x / 32 - focus) / 2) ** 2 / 2)
        waves = lambda x, y: sum(fade(x, w) * (sin(w * x) + sin(w * y)) for w in (1.3, .8, .5, .3, .2))
        pixels = bytes(round(gain * (110 + 9 * waves(x, y))) for y in range(128) for x in range(1024))
        open(f"{n:02}.pgm", "wb").write(b"P5 1024 128 255\n" + pixels)

In an empty folder, run `python3 stack.py SHOTS`, and then `focusstack -o out ??.pgm`. Every stack below skips from focus 10 to 22. No shot is left out as dark, and no warning is called a guess.

| SHOTS | The right gap | What it said |
|-|-|-|
| `0 2 4 6 8 9 10 22 23 24 26 28 30 32` | 7-8 | 7-8, with 11% soft. This is the evenly lit control |
| `0 2 4 6 8 9x1.08 10x.92 22x.92 23x1.08 24 26 28 30 32` | 7-8 | **`No gap found.`** |
| `0 2 4 6 8 9x1.06 10x.94 22x.94 23x1.06 24 26 28 30 32` | 7-8 | **6-7 and 8-9,** and not 7-8 |
| `0 2 4 6 8 9 9.5x1.03 10x.97 22x.97 22.5x1.03 23 24 26 28 30 32` | 8-9 | 8-9, **and 9-10 too.** Evenly lit, it's just 8-9 |

Why that's wrong: rule 5 of NOTES.md says that I'm told between which shots a plainly blurred slice is. The shots that it names overlap, so another between them can't fill the gap. In the last row they're half a pixel apart, and NOTES.md says that a gap is never between such shots. The last ticket takes 3% of variation as normal, and README.md's limits of the advice don't mention uneven light.

It isn't just this texture. With a noisy random one at 3000x1000, the second and third rows both gave 6-7 and 8-9. (`No gap found.` was only seen at this size. With 640 rows, that stack gives 6-7 and 8-9 too.) Of about 300 random stacks with one gap at each level of flash, a wrong pair was named without "guess" in 37 at up to 8% either way, in 6 at 3%, and in 2 with even light. Two of the 37 left the real gap unnamed. None of 283 stacks without a gap got a warning.

### For the owner to decide
README.md or NOTES.md allows each of these, but they could hurt.
- **One hot pixel can spoil a 12-bit stack, with no sign.** A faint stack with a gap got the right warning. With one sample of one shot set to 4096, it got `No gap found.` and a different map. Should a few such samples be ignored, or a line be printed?
- **`--backdrop` does little for a white card that's nearly blown.** With the card at 252, noise of 1 or 2 levels and 3% of flash, only about a third of it took shot N, and the rest came from three other shots. At 200, over 99.9% took N. README.md warns of grain and texture, but this card is plain.
- **`--backdrop N` does nothing if shot N is dark,** and the run succeeds with a patchwork. This is already an open question in NOTES.md. Refusing would be safer.
- **An evenly lit gap can be missed at over four pixels of blur.** `0 2 4 6 8 10 21 23 25 27 29 31` has up to 5.5 and gets `No gap found.` That texture has no detail finer than 5 pixels, so it may count as README.md's "very soft lens". On a domed subject at 1200x600, gaps were often missed where the slice was a narrow ring, but not at 3600x2400.
- **A failed flash isn't noticed on a small subject in room light** (56 pixels across in 512, on a level of 20). Nothing was printed, though the map didn't use that shot.

### Tried, with nothing wrong found
- 1,161 random stacks against a separate model of the confident choices, the backdrop, holes, the mix, moved shots and dark shots. They had every pixel format, odd shapes, up to 300 shots, and radii and softenings from 0 to 64. The vote's winner wasn't modeled.
- 2,500 cut or corrupted files, odd PNG chunks and PPM comments, and a shot replaced during 60 runs.
- Odd values of `--backdrop`, and results given as shots by a link, a hard link or `..`.
- 21 shots of 24 megapixels with extreme options (4.3 s at worst), pictures 2 million pixels long, and 65,535 shots. With `--align`, that many unmatchable 40x40 shots took two minutes.
- `--align` on about 150 shaken stacks, against the true moves. The worst error was about 4 pixels, in a stack with skipped slices, as README.md allows.

No real camera's shots were tried.

## 2027-01-07, at ad2f7c7
The code hasn't changed since the review above, so its bug is still open. The two below are in evenly lit stacks of flat subjects, where that one had a slope.

Save this as cards.py. It draws flat, textured cards side by side on a plain backdrop. Its arguments are the noise in 8-bit levels, each card's depth, and each shot's focus. As above, a step of 1 is a pixel of blur.

    import sys
    from math import erf, exp, hypot, sin
    from random import Random
    noise, rng = float(sys.argv[1]), Random(1)
    depths = [float(d) for d in sys.argv[2].split(",")]
    for n, focus in enumerate(sys.argv[3:], 1):
        rows = [b""] * 256
        for depth in depths:
            s = hypot(.5, (depth - float(focus)) / 2)
            edge = [(erf((i - 40) / s / 2**.5) - erf((i - 216) / s / 2**.5)) / 2 for i in range(256)]
            wave = [sum(exp(-(w * s) ** 2 / 2) * sin(w * i) for w in (1.9, 1.3, .8, .5, .3, .2)) for i in range(256)]
            for y in range(256):
                rows[y] += bytes(round(200 + edge[x] * edge[y] * (6 * (wave[x] + wave[y]) - 100) + rng.gauss(0, noise)) for x in range(256))
        open(f"{n:02}.pgm", "wb").write(b"P5 %d 256 255\n" % len(rows[0]) + b"".join(rows))

In an empty folder, run `python3 cards.py ARGUMENTS`, and then `focusstack -o out ??.pgm`.

### Bug 1: with some noise, a flat part in a skipped slice is missed, or put between the wrong shots
Of three cards, the outer two are sharp, and no shot reaches the middle one.

| ARGUMENTS | Its least blur | The right gap | What it said |
|-|-|-|-|
| `3 0,16,32 0 2 4 6 8 9 10 22 23 24 26 28 30 32` | 6 | 7-8 | 7-8, with 17% soft. This is the control |
| `4 0,16,32 0 2 4 6 8 9 10 22 23 24 26 28 30 32` | 6 | 7-8 | **`No gap found.`** |
| `4 0,16,32 0 2 4 6 8 25 26 28 30 32` | 8 | 5-6 | **4-5,** not as a guess |
| `2 0,16,32 0 2 4 6 8 10 12 21 23 25 27 29 32` | 4 | 7-8 | **6-7,** not as a guess |

Why that's wrong: rule 5 of NOTES.md says that I'm told between which shots a plainly blurred slice is, and NOTES.md only lets a guess be on the wrong side. In the second row's merged.png, the middle card is a smear between two sharp ones. README.md's excuse for tiles that are too noisy to count doesn't apply, since with only that row's first seven shots, it rightly says `beyond shot 7`, with 15% soft. If I do as the last row says, and add a shot at 11, I get `No gap found.` though the card is as blurred as before.

It isn't just this texture or size. I drew 50 stacks at each level of noise, with a random texture at 1536x640, and the middle card 4.5 to 8 pixels from the shot on each side. At 6000x4000, with noise of 3 and 6 pixels of blur, it said `No gap found.` too.

| Noise | Right pair named | Only wrong pairs, as guesses | Only wrong pairs, not as guesses | No warning |
|-|-|-|-|-|
| 1 | 36 | 14 | 0 | 0 |
| 2 | 34 | 11 | 5 | 0 |
| 3 | 22 | 6 | 12 | 10 |
| 4 | 13 | 7 | 17 | 13 |

### Bug 2: if the whole subject is in the skipped slice, it says "No gap found."
A coin or a wing that faces the camera is all at one depth. These have no noise, and the card is blurred by 8 pixels at best.

| ARGUMENTS | The right gap | What it said |
|-|-|-|
| `0 16 0 2 4 6 8 24 26 28 30 32` | 5-6 | **`No gap found.`** |
| `0 16 0 2 4 6 8` | Beyond 5 | **`No gap found.`** |

With `0,16` for `16`, which adds a sharp card, both name the right gap for the same blurred one. A random texture at 6000x4000 also got `No gap found.` for both.

Why that's wrong: nothing in merged.png is sharp, and I'm told that no shot is missing, which breaks rule 5. In the second row the card is still getting sharper at the last shot. NOTES.md does define a gap as softer than "the sharp parts of the stack", and here there are none. But then the true answer is that it can't check, and README.md's limits don't mention the case. The lens isn't soft, since a shot at 16 is crisp.

### For the owner to decide
README.md or NOTES.md allows each of these, but they could hurt.
- **A border that's transparent by tRNS makes holes and a false gap.** README.md says that a transparent border can stay, and only much later that this kind doesn't count. Five gray PNGs with such borders of 0 to 8 pixels gave a picture that's transparent where shot 3 had something to show, and a warning of a gap beyond shot 5. With an alpha channel, the same shots merged properly. Should tRNS count as empty, or be refused?
- **`--align` can drift a long way in a deep stack, with no sign.** I gave it 100 shots at 1536x1024 that were lined up already. It shifted a small subject by up to 6 pixels, and scaled a cone by up to 1.5% and a faint dome by up to 2.7%, which is 21 pixels at the frame's edge. With 17 shots, the worst was under 2 pixels. README.md only says that "small errors add up".
- **Two runs at once into one folder can leave some files from each,** and both succeed. That happened in 1 of 60 tries.

### Tried, with nothing wrong found
- 1,600 stacks of valid PNGs, with every zlib level and strategy, flushes, filters, tiny and empty chunks, and large private ones. Each gave the same files as plainly stored copies, and libpng read every result.
- 400 stacks against a separate model of the whole map, including the vote's winner, without empty pixels.
- Gaps in the middle, at an end and two at once, on slopes and cones, with JPEG artifacts, dust, hot pixels, fixed grain and a soft lens. Also steps of 0.15 to 4 pixels on a slope, in both orders. A dome's steep rim sometimes got a false warning, which may be my simulation's fault.
- The same results on one to four cores, and under valgrind, which has no AVX-512.
- Kills while saving, a limit on file size, 20 open files, names that aren't UTF-8, and `--out` through links and `..`. No shot was harmed, and the next run cleared up the temporary files.
- Two shots of 4.5 GB each (14 s), and 999 shaken shots at 640x480 with `--align` (15 s).

No real camera's shots were tried.
