#!/usr/bin/env python3
"""Decodes the built program's pictures with zlib, and looks for the sources in them."""
import os
import struct
import subprocess
import zlib

SIDE = 769


def picture(options):
    """Returns the palette and the rows of pixels."""
    subprocess.run(
        [os.environ["PROGRAM"], *options.split(), "--out", "map.png"],
        check=True, stdout=subprocess.DEVNULL)

    with open("map.png", "rb") as file:
        assert file.read(8) == b"\x89PNG\r\n\x1a\n"
        chunks = {}
        while b"IEND" not in chunks:
            size, kind = struct.unpack(">I4s", file.read(8))
            chunks[kind] = file.read(size)
            assert file.read(4) == struct.pack(">I", zlib.crc32(kind + chunks[kind]))

    width, height = struct.unpack(">II", chunks[b"IHDR"][:8])
    data = zlib.decompress(chunks[b"IDAT"])
    assert (width, height) == (2 * SIDE if "--clean" in options else SIDE, SIDE)
    assert len(data) == height * (width + 1)
    return chunks[b"PLTE"], [data[at + 1:at + 1 + width] for at in range(0, len(data), width + 1)]


def pixel(rows, east, north):
    """There are 12 pixels to an arcminute, with north up and east to the left."""
    return rows[round(12 * (32 - north))][round(12 * (32 - east))]


def rings(rows):
    return [[shade == 255 for shade in row] for row in rows]


_, rows = picture("--samples 200000 --snapshots 8 --noise 2 --plant 20,-10,1")
assert pixel(rows, 20, -10) == 254, "the source has the brightest shade"
assert pixel(rows, 23.5, -10) == pixel(rows, 20, -6.5) == 255, "it has a ring around it"
mirrored = [pixel(rows, -20, -10), pixel(rows, 20, 10), pixel(rows, -20, 10)]
assert max(mirrored) < 128, "it has no mirror image"

buried = "--samples 400000 --snapshots 4 --noise 1 --plant 20,-10,1 --plant -15,12,0.01"
palette, rows = picture(buried)
same_palette, both = picture(buried + " --clean")
left, right = [row[:SIDE] for row in both], [row[SIDE:] for row in both]
assert (same_palette, left) == (palette, rows), "the left half is the usual picture"
assert rings(right) == rings(left), "both halves have the same rings"
assert pixel(right, 20, -10) == 254 and pixel(right, -15, 12) > 120, "both sources are plain to see"
empty = [pixel(right, east, north) for east in range(-32, 33) for north in range(-5, 8)]
assert max(empty) < 80, "the sky between them is dark"
