#!/usr/bin/env python3
"""Runs the built program on a stack of 24-megapixel shots, and on the most shots that it takes.

Python's zlib makes and reads the PNG files, so this also checks them against another program.
"""
import os
import random
import resource
import struct
import subprocess
import zlib

WIDTH, HEIGHT, SHOTS = 6000, 4000, 8
ROW_BYTES = 3 * WIDTH
BAND = HEIGHT // SHOTS
JOIN = 8  # the filter's reach, the default radius and the default softening, added up
NOISE = random.Random(1).randbytes(ROW_BYTES + 97 * HEIGHT)


def subject_row(y):
    return NOISE[97 * y : 97 * y + ROW_BYTES]


def write_png(path, rows, bits=8, color=2):
    def chunk(name, body):
        return struct.pack(">I", len(body)) + name + body + struct.pack(">I", zlib.crc32(name + body))

    with open(path, "wb") as file:
        file.write(b"\x89PNG\r\n\x1a\n")
        file.write(chunk(b"IHDR", struct.pack(">IIBBBBB", WIDTH, HEIGHT, bits, color, 0, 0, 0)))
        file.write(chunk(b"IDAT", zlib.compress(b"".join(b"\0" + row for row in rows), 1)))
        file.write(chunk(b"IEND", b""))


def read(path):
    with open(path, "rb") as file:
        return file.read()


def filtered_rows(path):
    file, at, compressed = read(path), 8, []
    while at < len(file):
        (size,) = struct.unpack_from(">I", file, at)
        contents = file[at + 4 : at + 8 + size]
        assert struct.unpack_from(">I", file, at + 8 + size) == (zlib.crc32(contents),)
        if contents.startswith(b"IDAT"):
            compressed.append(contents[4:])
        at += size + 12
    data = zlib.decompress(b"".join(compressed))
    return [data[at : at + ROW_BYTES + 1] for at in range(0, len(data), ROW_BYTES + 1)]


def paeth_filtered(above, row):
    out = [4]
    for a, b, c, byte in zip(bytes(3) + row, above, bytes(3) + above, row):
        out.append((byte - min((a, b, c), key=lambda guess: abs(a + b - c - guess))) % 256)
    return bytes(out)


def run(*arguments):
    return subprocess.run([os.environ["PROGRAM"], *arguments], check=True, stdout=subprocess.PIPE).stdout


def check_large_shots():
    # Each shot shows one band of the subject, and is gray elsewhere.
    gray = b"\x80" * ROW_BYTES
    names = [f"{shot}.png" for shot in range(SHOTS)]
    for shot, name in enumerate(names):
        write_png(name, (subject_row(y) if y // BAND == shot else gray for y in range(HEIGHT)))
    run("-o", "large", *names)

    header, frame_map = f"P5\n{WIDTH} {HEIGHT}\n{SHOTS}\n".encode(), read("large/map.pgm")
    assert frame_map.startswith(header) and len(frame_map) == len(header) + WIDTH * HEIGHT
    merged = filtered_rows("large/merged.png")
    assert len(merged) == HEIGHT
    for y in range(HEIGHT):
        if JOIN < y % BAND < BAND - JOIN:
            start = len(header) + y * WIDTH
            assert frame_map[start : start + WIDTH] == bytes([y // BAND + 1]) * WIDTH, y
            # Python is too slow to filter every row.
            if y % 31 == 0:
                assert merged[y] == paeth_filtered(subject_row(y - 1), subject_row(y)), y

    # The first three shots show nothing below their bands, so all of that is backdrop.
    run("-o", "backed", "--backdrop", "1", *names[:3])
    backed = read("backed/map.pgm")[len(header) :]
    subject, plain = (3 * BAND - JOIN) * WIDTH, (3 * BAND + JOIN) * WIDTH
    assert backed[:subject] == frame_map[len(header) :][:subject]
    assert backed[plain:] == b"\1" * (WIDTH * HEIGHT - plain)

    # A try at the first band, with 60% of the light, comes first and only changes the numbers.
    dim = bytes(level * 60 // 100 for level in range(256))
    write_png("dark.png", ((subject_row(y) if y < BAND else gray).translate(dim) for y in range(HEIGHT)))
    assert b"Left out as dark: shot 1 (dark.png).\n" in run("-o", "retaken", "dark.png", *names)
    assert read("retaken/merged.png") == read("large/merged.png")
    numbers = frame_map[len(header) :].translate(bytes(range(1, 256)) + b"\0")
    assert read("retaken/map.pgm") == f"P5\n{WIDTH} {HEIGHT}\n{SHOTS + 1}\n".encode() + numbers


def check_large_bordered_twelve_bit_shots():
    # They're gray with alpha. The second has a faint texture and an empty border, and the first is flat.
    border, opaque = 21, b"\xff\xff"
    texture = b"".join(struct.pack(">H", 2000 + byte // 4) + opaque for byte in NOISE)
    edge = bytes(4 * border)

    def textured_row(y):
        if not border <= y < HEIGHT - border:
            return bytes(4 * WIDTH)
        return edge + texture[4 * 97 * y :][: 4 * (WIDTH - 2 * border)] + edge

    write_png("flat.png", [(struct.pack(">H", 2032) + opaque) * WIDTH] * HEIGHT, 16, 4)
    write_png("textured.png", map(textured_row, range(HEIGHT)), 16, 4)
    run("-o", "new/folders", "flat.png", "textured.png")

    outside = b"\1" * WIDTH * border
    inside = (b"\1" * border + b"\2" * (WIDTH - 2 * border) + b"\1" * border) * (HEIGHT - 2 * border)
    assert read("new/folders/map.pgm") == f"P5\n{WIDTH} {HEIGHT}\n2\n".encode() + outside + inside + outside


def check_twenty_shaken_shots():
    # Three views of the subject take turns, to save room. They're up to 5% of the height apart.
    shifts = [(0, 0), (200, -77), (13, 123)]
    subject = random.Random(2).randbytes((ROW_BYTES + 1200) * (HEIGHT + 400))

    def view_row(y, dx, dy):
        start = (200 + y - dy) * (ROW_BYTES + 1200) + 3 * (200 - dx)
        return subject[start : start + ROW_BYTES]

    for view, shift in enumerate(shifts):
        with open(f"view{view}", "wb") as file:
            file.write(f"P6 {WIDTH} {HEIGHT} 255\n".encode())
            file.writelines(view_row(y, *shift) for y in range(HEIGHT))
    advice = run("-o", "aligned", "--align", *(f"view{shot % 3}" for shot in range(20)))
    assert advice.splitlines()[1:] == [b"Every shot covers x 0-5799, y 77-3876. Outside that, the picture may be soft."]
    peak_kb = resource.getrusage(resource.RUSAGE_CHILDREN).ru_maxrss
    assert peak_kb < 1_000_000, peak_kb

    lines = read("aligned/moves.txt").splitlines()
    assert len(lines) == 20 and lines[9] == b"10 0.00 0.00 1.00000"
    for shot, line in enumerate(lines):
        (_, dx, dy, scale), (true_dx, true_dy) = map(float, line.split()), shifts[shot % 3]
        assert max(abs(dx - true_dx), abs(dy - true_dy)) + abs(scale - 1) * WIDTH / 2 < 0.5, line

    # Once they're lined up, every shot has the reference's pixels.
    merged = filtered_rows("aligned/merged.png")
    for y in range(1, HEIGHT, 31):
        assert merged[y] == paeth_filtered(view_row(y - 1, 0, 0), view_row(y, 0, 0)), y
    for view in range(3):
        os.remove(f"view{view}")


def check_first_damaged_shot_is_named():
    # The second is found out while the first is still being read.
    for name, contents in [("long.png", read("0.png")[:33] + bytes(30_000_000)), ("notes", b"hello")]:
        with open(name, "wb") as file:
            file.write(contents)
    for _ in range(10):
        command = [os.environ["PROGRAM"], "-o", "damaged", "long.png", "notes"]
        outcome = subprocess.run(command, capture_output=True)
        assert outcome.returncode == 2 and outcome.stderr.startswith(b"focusstack: long.png: "), outcome
    assert not os.path.exists("damaged")


def check_other_files_are_not_read():
    # A pattern such as shots/* can pick these up. They're sparse, so they take no room.
    with open("tiny.pgm", "wb") as file:
        file.write(b"P5 1 1 255\na")
    for name, start in [("clip.mov", b"\0\0\0\x14ftypqt"), ("layers.tif", b"II*\0"), ("text.ppm", b"P3 ")]:
        with open(name, "wb") as file:
            file.write(start)
            file.truncate(1 << 30)
        for shots in [name], ["tiny.pgm", name]:
            outcome = subprocess.run([os.environ["PROGRAM"], "-o", "other", *shots], capture_output=True)
            assert outcome.returncode == 2 and f"{name}: it isn't a PNG".encode() in outcome.stderr, outcome
    peak_kb = resource.getrusage(resource.RUSAGE_CHILDREN).ru_maxrss
    assert peak_kb < 500_000, peak_kb


def check_most_shots():
    for name, samples in [("a", b"\x80\x80\x80"), ("b", b"\x00\xff\x00"), ("c", bytes(3))]:
        with open(name, "wb") as file:
            file.write(b"P5 3 1 255\n" + samples)
    run("-o", "deep", *["a"] * 65534, "b")
    assert read("deep/map.pgm") == b"P5\n3 1\n65535\n" + b"\xff\xff" * 3

    run("-o", "deep", "--backdrop", "65535", *["a"] * 65535)
    assert read("deep/map.pgm") == b"P5\n3 1\n65535\n" + b"\xff\xff" * 3

    # The most black shots that leave most good. The first good one, number 32,768, wins the tie.
    advice = run("-o", "deep", *["c"] * 32767, *["a"] * 32768)
    assert advice.splitlines()[1:-1] == [b"Left out as dark: shot %d (c)." % k for k in range(1, 32768)]
    assert read("deep/map.pgm") == b"P5\n3 1\n65535\n" + b"\x80\x00" * 3

    # These are too small to be matched. The reference is number 32,768.
    advice = run("-o", "deep", "--align", *(["a", "b"] * 32768)[1:])
    assert advice.count(b"Couldn't align: ") == 65534 and b"shot 32768 " not in advice
    assert read("deep/moves.txt") == b"".join(b"%d 0.00 0.00 1.00000\n" % k for k in range(1, 65536))


check_other_files_are_not_read()  # first, since it goes by the most memory that any run has used
check_large_shots()
check_large_bordered_twelve_bit_shots()
check_twenty_shaken_shots()
check_first_damaged_shot_is_named()
check_most_shots()
