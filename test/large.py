#!/usr/bin/env python3
"""Factors large images with the built program, $PROGRAM, in the current folder.

The images are written and read here from FORMAT.md alone. Each case knows exactly how many objects
the base and each edition should end up with. To time larger ones, pass a size, such as 1000000.
"""
import filecmp
import os
import random
import shutil
import struct
import subprocess
import sys
import time
import zlib

PROGRAM = os.environ["PROGRAM"]
SIZE = int(sys.argv[1]) if len(sys.argv) > 1 else 40_000
WRITABLE = 1
ICON = 1 << 2  # The second type, where it goes in an object's first word.

# Two types: `n`, which is a list of links to any type, and `icon`, which has no links.
TYPES = struct.pack("<5I4s3I4s", 2, 1, 1, 1, 0xFFFFFFFF, b"n", 4, 0, 0, b"icon")


def encode(objects):
    """Each object is (type and marks, links, data). A link is an index, and the root is 0."""
    offsets, at = [], 28 + len(TYPES)
    for _, links, data in objects:
        offsets.append(at)
        at += 8 + 4 * len(links) + len(data) + -len(data) % 4

    body = bytearray(struct.pack("<HH4I", 1, 0, at, offsets[0], 0, offsets[0]) + TYPES)
    for marks, links, data in objects:
        words = [marks | len(links) << 12, len(data)] + [offsets[link] for link in links]
        body += struct.pack(f"<{len(words)}I", *words) + data + bytes(-len(data) % 4)
    return b"OBME" + struct.pack("<I", zlib.crc32(body)) + body


def decode(image):
    """Returns an image's objects by their offsets."""
    assert image[:4] == b"OBME" and struct.unpack_from("<I", image, 4)[0] == zlib.crc32(image[8:])
    objects, (at,) = {}, struct.unpack_from("<I", image, 24)
    while at < len(image):
        tag, size = struct.unpack_from("<II", image, at)
        data_at = at + 8 + 4 * (tag >> 12)
        links = struct.unpack_from(f"<{tag >> 12}I", image, at + 8)
        objects[at] = (tag & 0xFFF, links, image[data_at : data_at + size])
        at = data_at + size + -size % 4
    return objects


def expect_same_reading(original, root, edition, base):
    places, pending = {0: root}, [0]
    while pending:
        index = pending.pop()
        link = places[index]
        marks, links, data = (base if link & 1 else edition)[link & ~1]
        wanted_marks, targets, wanted_data = original[index]
        assert (marks, len(links), data) == (wanted_marks, len(targets), wanted_data)
        for target, link in zip(targets, links):
            if target not in places:
                places[target] = link
                pending.append(target)
            assert places[target] == link


def factor(out, *arguments, held_back=0):
    """Returns the lines that were printed. `held_back` counts objects of the type `n`."""
    shutil.rmtree(out, ignore_errors=True)
    start = time.monotonic()
    command = [PROGRAM, "factor", *arguments, "-o", out]
    result = subprocess.run(command, capture_output=True, text=True, timeout=100)
    reason = "as marked or leading to a marked object"
    warning = f"editions: --share n: {held_back:,} held back, {reason}\n"
    assert (result.returncode, result.stderr) == (0, warning if held_back else ""), result
    lines = result.stdout.splitlines()
    print(f"{out}: {time.monotonic() - start:.2f} s, {lines[-1]}", flush=True)
    return lines


def expect_kept(name, files):
    """Keeping the base gives the same files again, from originals, editions or a mix of them."""
    shipped = [f"{name}/{file}" for file in files]
    total = sum(os.path.getsize(file) for file in shipped + [f"{name}/base.img"])
    mixes = {"whole": files, "editions": shipped, "mixed": shipped[1:] + files[:1]}
    for mix, inputs in mixes.items():
        out = f"{name}-{mix}"
        lines = factor(out, *inputs, "--keep", f"{name}/base.img")
        assert lines[-2] == "unused bytes in the base: 0", lines[-2]
        assert lines[-1] == f"total bytes with a new base: {total:,}", lines[-1]
        for file in files + ["base.img"]:
            assert filecmp.cmp(f"{name}/{file}", f"{out}/{file}", shallow=False), file
        shutil.rmtree(out)


def run_case(name, editions, base_count, edition_count, *options, held_back=0):
    files = [f"{name}{n}.img" for n in range(len(editions))]
    for file, objects in zip(files, editions):
        with open(file, "wb") as out:
            out.write(encode(objects))

    factor(name, *files, *options, held_back=held_back)
    expect_kept(name, files)

    base = decode(open(f"{name}/base.img", "rb").read())
    assert len(base) == base_count, len(base)
    assert all(link & 1 for _, links, _ in base.values() for link in links)
    for file, original in zip(files, editions):
        image = open(f"{name}/{file}", "rb").read()
        edition = decode(image)
        assert len(edition) == edition_count, len(edition)
        expect_same_reading(original, struct.unpack_from("<I", image, 16)[0], edition, base)


def add_to(name, original, edition_count, unused_bytes):
    """Makes one more edition for an earlier case's base."""
    with open("new.img", "wb") as out:
        out.write(encode(original))

    lines = factor(f"{name}-added", "new.img", "--keep", f"{name}/base.img")
    assert lines[-2] == f"unused bytes in the base: {unused_bytes:,}", lines[-2]
    image = open(f"{name}-added/new.img", "rb").read()
    edition, base = decode(image), decode(open(f"{name}/base.img", "rb").read())
    assert len(edition) == edition_count, len(edition)
    expect_same_reading(original, struct.unpack_from("<I", image, 16)[0], edition, base)


def menus(language):
    """Pages of items. Each has a label, an icon and a ring of two modes. One page in ten has a
    translated label, and the root has a writable setting."""
    objects = [(0, [1], b"root"), (WRITABLE, [], b"setting")]
    for page in range(SIZE // 100):
        objects[0][1].append(len(objects))
        items = []
        objects.append((0, items, b"page %d" % page))
        for n in range(20):
            at, name = len(objects), b"%d.%d" % (page, n)
            is_translated = page % 10 == 0 and n == 0
            items.append(at)
            objects += [
                (0, [at + 1, at + 2, at + 3], b""),
                (0, [], b"label %s in language %d" % (name, language if is_translated else -1)),
                (ICON, [], b"icon " + name.ljust(60)),
                (0, [at + 4], b"on " + name),
                (0, [at + 3], b"off"),
            ]
    return objects


def ring(turns):
    """A doubly linked ring whose objects differ only in how far they are from a landmark."""
    size = turns * SIZE
    return [(0, [(n + 1) % size, (n - 1) % size], b"" if n % SIZE else b"!") for n in range(size)]


def tangle():
    """A ring with random links across it, so that nothing is near what it links to."""
    rng = random.Random(1)
    return [(0, [(n + 1) % SIZE, rng.randrange(SIZE)], b"" if n else b"!") for n in range(SIZE)]


def chain(end):
    return [(0, [n + 1], b"") for n in range(SIZE)] + [(0, [], end)]


own = 2 + 3 * len(range(0, SIZE // 100, 10))
run_case("menus", [menus(language) for language in range(12)], len(menus(0)) - own, own)
add_to("menus", menus(12), own, 0)
run_case("ring", [ring(1), ring(2), ring(3)], SIZE, 0)
add_to("ring", ring(4), 0, 0)
add_to("ring", tangle(), SIZE, 16 * SIZE + 4)
run_case("tangle", [tangle()] * 3, SIZE, 0)
run_case("chain", [chain(b"a"), chain(b"b")], 0, SIZE + 1)

# An object with as many links as the format allows, all to itself.
run_case("wide", [[(0, [0] * 0xFFFFF, b"")]] * 2, 1, 0)

# One language ships with its icons in the base, and the next one finds them there.
icons = SIZE // 100 * 20
run_case("icons", [menus(0)], icons, len(menus(0)) - icons, "--share", "icon")
add_to("icons", menus(1), len(menus(1)) - icons, 0)

# With every type named, an edition has just its writable objects and what leads to them.
both = [menus(0), menus(1)]
run_case("all-menus", both, len(menus(0)) + own - 4, 2, "-s", "n", "-s", "icon", held_back=4)
run_case("all-chain", [chain(b"a"), chain(b"b")], 2 * (SIZE + 1), 0, "-s", "n")
run_case("all-wide", [[(0, [0] * 0xFFFFF, b"")]], 1, 0, "-s", "n")
tied = tangle() + [(WRITABLE, [SIZE + 1], b"setting"), (0, [], b"default")]
tied[SIZE // 2][1].append(SIZE)
run_case("all-tied", [tied], 1, SIZE + 1, "-s", "n", held_back=SIZE + 1)
