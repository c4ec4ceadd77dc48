"""A stand-in for the old herd program. It changes a file in the layout of layout.json, in place.

    python3 herd.py FILE add TAG NAME WEIGHT    takes the first deleted slot, if there is one
    python3 herd.py FILE weigh TAG WEIGHT
    python3 herd.py FILE delete TAG
    python3 herd.py FILE pack
"""
import os
import struct
import sys

HEADER = struct.Struct("<4sHH")
RECORD = struct.Struct("<c8s12sHx")
LIVE, DELETED = b" ", b"*"


class HerdFile:
    def __init__(self, path):
        self.file = open(os.open(path, os.O_RDWR | os.O_CREAT, 0o666), "r+b", buffering=0)
        self.slots = list(RECORD.iter_unpack(self.file.read()[HEADER.size:]))

    def __enter__(self):
        return self

    def __exit__(self, *_):
        self.file.close()

    def write_header(self):
        live = sum(slot[0] == LIVE for slot in self.slots)
        os.pwrite(self.file.fileno(), HEADER.pack(b"HERD", len(self.slots), live), 0)

    def write_slot(self, at, slot):
        self.slots[at:at + 1] = [slot]
        os.pwrite(self.file.fileno(), RECORD.pack(*slot), HEADER.size + at * RECORD.size)

    def find(self, tag):
        return [slot[:2] for slot in self.slots].index((LIVE, padded(tag, 8)))

    def add(self, tag, name, weight):
        free = [at for at, slot in enumerate(self.slots) if slot[0] == DELETED]
        at = free[0] if free else len(self.slots)
        self.write_slot(at, (LIVE, padded(tag, 8), padded(name, 12), int(weight)))
        self.write_header()

    def weigh(self, tag, weight):
        at = self.find(tag)
        self.write_slot(at, self.slots[at][:3] + (int(weight),))

    def delete(self, tag):
        at = self.find(tag)
        self.write_slot(at, (DELETED,) + self.slots[at][1:])
        self.write_header()

    def pack(self):
        live = [slot for slot in self.slots if slot[0] == LIVE]
        for at, slot in enumerate(live):
            self.write_slot(at, slot)
        self.slots = live
        self.file.truncate(HEADER.size + len(live) * RECORD.size)
        self.write_header()


def padded(text, size):
    return text.encode("cp850").ljust(size)


if __name__ == "__main__":
    if len(sys.argv) < 3 or sys.argv[2] not in ("add", "weigh", "delete", "pack"):
        sys.exit(__doc__)
    with HerdFile(sys.argv[1]) as herd:
        getattr(herd, sys.argv[2])(*sys.argv[3:])
