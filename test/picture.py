#!/usr/bin/env python3
"""Decodes the built program's picture with zlib, and looks for the source in it."""
import os
import struct
import subprocess
import zlib

subprocess.run(
    [os.environ["PROGRAM"], "--samples", "200000", "--snapshots", "8", "--noise", "2",
     "--plant", "20,-10,1", "--out", "map.png"],
    check=True, stdout=subprocess.DEVNULL)

with open("map.png", "rb") as file:
    assert file.read(8) == b"\x89PNG\r\n\x1a\n"
    chunks = {}
    while b"IEND" not in chunks:
        size, kind = struct.unpack(">I4s", file.read(8))
        chunks[kind] = file.read(size)
        assert file.read(4) == struct.pack(">I", zlib.crc32(kind + chunks[kind]))

width, height = struct.unpack(">II", chunks[b"IHDR"][:8])
rows = zlib.decompress(chunks[b"IDAT"])
assert (width, height) == (769, 769) and len(rows) == height * (width + 1)


def pixel(east, north):
    """There are 12 pixels to an arcminute, with north up and east to the left."""
    return rows[round(12 * (32 - north)) * (width + 1) + 1 + round(12 * (32 - east))]


assert pixel(20, -10) == 254, "the source has the brightest shade"
assert pixel(23.5, -10) == pixel(20, -6.5) == 255, "it has a ring around it"
assert max(pixel(-20, -10), pixel(20, 10), pixel(-20, 10)) < 128, "it has no mirror image"
