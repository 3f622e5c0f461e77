"""Pieces in the default binary convention, for the scripts that make large inputs."""
import struct

BLOCK = 65535  # The largest size.
WHOLE, FIRST, LAST, MIDDLE = range(4)


def piece(mark, data):
    return struct.pack(">HBB", len(data) + 4, mark, 0) + data
