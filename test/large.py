#!/usr/bin/env python3
"""Runs each command on the largest herd that the example's header can count, and on a long feed."""
import filecmp
import json
import os
import struct
import subprocess
import time

LAYOUT = os.path.join(os.path.dirname(os.path.abspath(__file__)), "..", "example", "layout.json")
SOURCE = ["--layout", LAYOUT, "--herd", "HERD.DAT"]
COWS = 65535
BATCHES = 20000


def output(*arguments, exit_code=0):
    start = time.monotonic()
    result = subprocess.run([os.environ["PROGRAM"], *arguments], capture_output=True)
    assert result.returncode == exit_code, (result.returncode, result.stderr[-1000:])
    print(f"{arguments[0]}: {time.monotonic() - start:.2f} s")
    return result.stdout


def save_and_scan(cows, *options):
    with open("HERD.DAT", "wb") as file:
        file.write(struct.pack("<4sHH", b"HERD", len(cows), len(cows)))
        for tag, weight in cows:
            file.write(struct.pack("<c8s12sHx", b" ", str(tag).encode(), b"Cow", weight))
    waits = ["--settle", "1ms", "--removal-settle", "1ms", "--bulk-removal-settle", "10ms"]
    output("watch", *SOURCE, "--feed", "feed", "--once", *waits, *options)


cows = [(tag, 500) for tag in range(COWS)]
save_and_scan(cows)
save_and_scan(cows[::-1], "--copy-to", "copies")
assert filecmp.cmp("HERD.DAT", "copies/HERD.DAT", shallow=False)
assert output("feed", "--feed", "feed", "--after", str(COWS)) == b""

# The first cow leaves, a new one comes, and all the others gain weight.
save_and_scan([(tag + 1, 501) for tag in range(COWS)])
end = 2 * COWS + 1
assert output("feed", "--feed", "feed").count(b"\n") == end

# Years of small saves would leave this many files.
for step in range(BATCHES):
    end += 1
    entry = {"number": end, "batch_end": end, "at": "2027-01-08T00:00:00.000Z", "change": "edited"}
    entry |= {"tag": "1", "from": {"weight": str(501 + step)}, "to": {"weight": str(502 + step)}}
    with open(f"feed/{end:012}.jsonl", "w") as file:
        print(json.dumps(entry), file=file)

assert json.loads(output("feed", "--feed", "feed", "--after", str(end - 1))) == entry
save_and_scan([(tag + 1, 501) for tag in range(COWS)])
table = json.loads(output("table", "--feed", "feed"))
last = json.loads(output("feed", "--feed", "feed", "--after", str(end), "--at", entry["at"]))
animals = json.loads(output("check", *SOURCE))
assert table == {"number": end + 1, "at": last["at"], "animals": animals}
assert len(table["animals"]) == COWS

# All but one of the records are set aside, half with no tag and half in pairs, and then mended.
pairs = COWS // 4
bad = [(2 + at // 2, 600) for at in range(2 * pairs)] + [("", 600)] * (COWS - 2 * pairs - 1)
save_and_scan([(1, 501)] + bad, "--set-aside")
status = json.loads(output("status", *SOURCE, "--feed", "feed", exit_code=3))
assert status == {
    "number": table["number"],
    "behind": sorted(str(tag) for tag in range(2 + pairs, COWS + 1)),
    "shared": {str(2 + at): [2 + 2 * at, 3 + 2 * at] for at in range(pairs)},
    "untagged": list(range(2 + 2 * pairs, COWS + 1)),
}
assert json.loads(output("check", "--set-aside", *SOURCE)) == {"1": animals["1"]}
save_and_scan([(tag + 1, 501) for tag in range(COWS)], "--set-aside")
status = json.loads(output("status", *SOURCE, "--feed", "feed"))
assert status == {"number": table["number"], "behind": [], "shared": {}, "untagged": []}

# The whole herd is sold.
save_and_scan([], "--copy-to", "copies")
assert filecmp.cmp("HERD.DAT", "copies/HERD.DAT", shallow=False)
sold = output("feed", "--feed", "feed", "--after", str(table["number"]), "--at", table["at"])
assert sold.count(b'"change":"removed"') == COWS
