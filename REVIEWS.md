# Reviews

## 2027-01-07, at cdd6867

### Bug: when the flash varies, a gap is put between the wrong shots, or isn't told at all
Save this as stack.py. Each argument is a shot of a sloping subject: its focus, and then `x` and its brightness if that isn't 1. A step of 1 in focus is a pixel of blur (a Gaussian's deviation of half a pixel).

    import sys
    from math import exp, sin
    for n, shot in enumerate(sys.argv[1:], 1):
        focus, gain = map(float, (shot + "x1").split("x")[:2])
        fade = lambda x, w: exp(-(w * (x / 32 - focus) / 2) ** 2 / 2)
        waves = lambda x, y: sum(fade(x, w) * (sin(w * x) + sin(w * y)) for w in (1.3, .8, .5, .3, .2))
        pixels = bytes(round(gain * (110 + 9 * waves(x, y))) for y in range(128) for x in range(1024))
        open(f"{n:02}.pgm", "wb").write(b"P5 1024 128 255\n" + pixels)

In an empty folder, run `python3 stack.py SHOTS`, and then `focusstack -o out ??.pgm`. Every stack below skips from focus 10 to 22. No shot is left out as dark, and no warning is called a guess.

| SHOTS | The right gap | What it said |
|-|-|-|
| `0 2 4 6 8 9 10 22 23 24 26 28 30 32` | 7-8 | 7-8, with 11% soft. This is the evenly lit control |
| `0 2 4 6 8 9x1.08 10x.92 22x.92 23x1.08 24 26 28 30 32` | 7-8 | **`No gap found.`** |
| `0 2 4 6 8 9x1.06 10x.94 22x.94 23x1.06 24 26 28 30 32` | 7-8 | **6-7 and 8-9,** and not 7-8 |
| `0 2 4 6 8 9 9.5x1.03 10x.97 22x.97 22.5x1.03 23 24 26 28 30 32` | 8-9 | 8-9, **and 9-10 too.** Evenly lit, it's just 8-9 |

Why that's wrong: rule 5 of NOTES.md says that I'm told between which shots a plainly blurred slice is. The shots that it names overlap, so another between them can't fill the gap. In the last row they're half a pixel apart, and NOTES.md says that a gap is never between such shots. The last ticket takes 3% of variation as normal, and README.md's limits of the advice don't mention uneven light.

It isn't just this texture. With a noisy random one at 3000x1000, the second and third rows both gave 6-7 and 8-9. (`No gap found.` was only seen at this size. With 640 rows, that stack gives 6-7 and 8-9 too.) Of about 300 random stacks with one gap at each level of flash, a wrong pair was named without "guess" in 37 at up to 8% either way, in 6 at 3%, and in 2 with even light. Two of the 37 left the real gap unnamed. None of 283 stacks without a gap got a warning.

### For the owner to decide
README.md or NOTES.md allows each of these, but they could hurt.
- **One hot pixel can spoil a 12-bit stack, with no sign.** A faint stack with a gap got the right warning. With one sample of one shot set to 4096, it got `No gap found.` and a different map. Should a few such samples be ignored, or a line be printed?
- **`--backdrop` does little for a white card that's nearly blown.** With the card at 252, noise of 1 or 2 levels and 3% of flash, only about a third of it took shot N, and the rest came from three other shots. At 200, over 99.9% took N. README.md warns of grain and texture, but this card is plain.
- **`--backdrop N` does nothing if shot N is dark,** and the run succeeds with a patchwork. This is already an open question in NOTES.md. Refusing would be safer.
- **An evenly lit gap can be missed at over four pixels of blur.** `0 2 4 6 8 10 21 23 25 27 29 31` has up to 5.5 and gets `No gap found.` That texture has no detail finer than 5 pixels, so it may count as README.md's "very soft lens". On a domed subject at 1200x600, gaps were often missed where the slice was a narrow ring, but not at 3600x2400.
- **A failed flash isn't noticed on a small subject in room light** (56 pixels across in 512, on a level of 20). Nothing was printed, though the map didn't use that shot.

### Tried, with nothing wrong found
- 1,161 random stacks against a separate model of the confident choices, the backdrop, holes, the mix, moved shots and dark shots. They had every pixel format, odd shapes, up to 300 shots, and radii and softenings from 0 to 64. The vote's winner wasn't modeled.
- 2,500 cut or corrupted files, odd PNG chunks and PPM comments, and a shot replaced during 60 runs.
- Odd values of `--backdrop`, and results given as shots by a link, a hard link or `..`.
- 21 shots of 24 megapixels with extreme options (4.3 s at worst), pictures 2 million pixels long, and 65,535 shots. With `--align`, that many unmatchable 40x40 shots took two minutes.
- `--align` on about 150 shaken stacks, against the true moves. The worst error was about 4 pixels, in a stack with skipped slices, as README.md allows.

No real camera's shots were tried.
