#!/usr/bin/env python3
"""Runs the built program against the real kernel: inotify, mappings, /proc, locks and kills.

Run it by `stet test --thorough --scripts`. Without --thorough it gets a development build, whose
extra log lines fail the tests of hangs.
"""
import contextlib
import ctypes
import fcntl
import functools
import itertools
import json
import mmap
import os
import random
import shutil
import signal
import subprocess
import sys
import time

EXAMPLE = os.path.join(os.path.dirname(os.path.abspath(__file__)), "..", "example")
sys.path.insert(0, EXAMPLE)
sys.dont_write_bytecode = True
from herd import HEADER, LIVE, HerdFile

PROGRAM = os.environ["PROGRAM"]
LAYOUT = os.path.join(EXAMPLE, "layout.json")
CHECK = ["check", "--layout", LAYOUT, "--herd", "HERD.DAT"]

PR_CAPBSET_DROP = 24
CAP_DAC_OVERRIDE, CAP_DAC_READ_SEARCH, CAP_SYS_PTRACE = 1, 2, 19


def path_options(herd="HERD.DAT", feed="feed", layout=LAYOUT):
    return ["--layout", layout, "--herd", herd, "--feed", feed]


def status_command(**paths):
    return ["status", *path_options(**paths)]


def watch_command(*options, settle="1ms", **paths):
    return ["watch", *path_options(**paths), "--settle", settle, *options]


def scan_command(*options, **paths):
    return watch_command("--once", *options, **paths)


def without(*capabilities):
    """Returns a preexec_fn, after which even root lacks these. Other users never had them."""

    def drop():
        for capability in capabilities:
            ctypes.CDLL(None).prctl(PR_CAPBSET_DROP, ctypes.c_ulong(capability))

    return drop


def output(*arguments):
    return subprocess.run([PROGRAM, *arguments], check=True, stdout=subprocess.PIPE).stdout


@contextlib.contextmanager
def running(*arguments, **streams):
    process = subprocess.Popen([PROGRAM, *arguments], **streams)
    try:
        yield
        assert process.poll() is None, f"{arguments[0]} ended with {process.returncode}"
    finally:
        process.kill()
        process.wait()


def watching(*options, recheck="1h"):
    """With a recheck of an hour, only inotify can wake the watcher."""
    waits = ["--removal-settle", "40ms", "--bulk-removal-settle", "60ms", "--recheck", recheck]
    return running(*watch_command(*waits, *options, settle="20ms"))


def entries():
    return [json.loads(line) for line in output("feed", "--feed", "feed").splitlines()]


def summary():
    return [f"{entry['change']} {entry['tag']}" for entry in entries()]


def wait_for(find, expected):
    deadline = time.monotonic() + 20
    while (found := find()) != expected:
        assert time.monotonic() < deadline, f"expected {expected}, but found {found}"
        time.sleep(0.02)


def add(tag, name="Rösli", path="HERD.DAT"):
    with HerdFile(path) as herd:
        herd.add(tag, name, 480)


def read(path):
    with open(path, "rb") as file:
        return file.read()


def needs_root(test):
    """For anyone else, --wait-for-close accepts nothing."""
    return test if os.geteuid() == 0 else lambda: print("  skipped, since it needs root")


def test_a_file_that_is_late_written_in_place_and_replaced():
    with watching():
        time.sleep(0.2)
        add("A")
        wait_for(summary, ["added A"])
        add("B")
        wait_for(summary, ["added A", "added B"])
        shutil.copy("HERD.DAT", "HERD.NEW")
        add("C", path="HERD.NEW")
        os.link("HERD.DAT", "HERD.BAK")
        os.rename("HERD.NEW", "HERD.DAT")
        wait_for(summary, ["added A", "added B", "added C"])
        add("D")
        wait_for(summary, ["added A", "added B", "added C", "added D"])
    assert json.loads(output(*CHECK))["A"] == {"name": "Rösli", "weight": "480"}


def test_a_file_behind_a_link():
    os.mkdir("dos")
    add("A", path="dos/HERD.DAT")
    os.symlink("dos/HERD.DAT", "HERD.DAT")
    with watching():
        wait_for(summary, ["added A"])
        shutil.copy("HERD.DAT", "dos/HERD.NEW")
        add("B", path="dos/HERD.NEW")
        os.rename("dos/HERD.NEW", "dos/HERD.DAT")
        wait_for(summary, ["added A", "added B"])


def test_a_write_through_a_mapping():
    add("A")
    with open("HERD.DAT", "r+b") as file, mmap.mmap(file.fileno(), 0) as mapped:
        with watching(recheck="200ms"):
            wait_for(summary, ["added A"])
            mapped[HEADER.size + 21] += 1
            wait_for(summary, ["added A", "edited A"])


def test_bad_tags_with_a_watcher_and_a_tool_that_keeps_asking_for_the_status():
    def status():
        result = subprocess.run([PROGRAM, *status_command()], stdout=subprocess.PIPE)
        return result.returncode, json.loads(result.stdout)

    add("A")
    add("B")
    with watching("--set-aside"):
        wait_for(status, (0, {"number": 2, "behind": [], "shared": {}, "untagged": []}))
        for tag in ["", "B", "C"]:
            add(tag)
        wait_for(status, (3, {"number": 3, "behind": [], "shared": {"B": [2, 4]}, "untagged": [3]}))
        with HerdFile("HERD.DAT") as herd:
            herd.delete("B")
        wait_for(status, (0, {"number": 3, "behind": [], "shared": {}, "untagged": [3]}))
    assert summary() == ["added A", "added B", "added C"]


def scan_and_copy(folder, herd="HERD.DAT"):
    """Takes one reading, and returns the complaint if that fails."""
    command = scan_command("--copy-to", folder, herd=herd)
    result = subprocess.run([PROGRAM, *command], stderr=subprocess.PIPE)
    return result.stderr if result.returncode else None


def test_the_copy_has_the_name_that_was_given_whatever_that_is():
    add("A")
    for name in [b"K\xfche \"1\".DAT", "Kühe.DAT".encode(), b"H" * 255]:
        os.symlink("HERD.DAT", name)
        assert scan_and_copy("new/copies", b"./" + name) is None
        assert read(b"new/copies/" + name) == read("HERD.DAT")


def test_the_copy_replaces_a_link_or_a_read_only_file():
    add("A")
    add("B", path="OTHER.DAT")
    untouched = [(read(name), os.stat(name).st_ctime_ns) for name in ["HERD.DAT", "OTHER.DAT"]]
    os.mkdir("copies")
    for destination in ["../HERD.DAT", "../OTHER.DAT", "nowhere"]:
        os.symlink(destination, "copies/HERD.DAT")
        assert scan_and_copy("copies") is None
        assert not os.path.islink("copies/HERD.DAT") and read("copies/HERD.DAT") == read("HERD.DAT")
        assert os.stat("copies/HERD.DAT").st_mode == os.stat("OTHER.DAT").st_mode
        os.remove("copies/HERD.DAT")
    shutil.copy("OTHER.DAT", "copies/HERD.DAT")
    os.chmod("copies/HERD.DAT", 0o440)
    assert scan_and_copy("copies") is None
    assert read("copies/HERD.DAT") == read("HERD.DAT") and os.listdir("copies") == ["HERD.DAT"]
    assert os.stat("copies/HERD.DAT").st_mode & 0o777 == 0o440
    assert untouched == [(read(name), os.stat(name).st_ctime_ns) for name in ["HERD.DAT", "OTHER.DAT"]]


def test_the_copy_replaces_a_file_that_is_too_large_to_read():
    add("A")
    os.mkdir("copies")
    with open("copies/HERD.DAT", "wb") as sparse:
        sparse.truncate(1 << 40)
    assert scan_and_copy("copies") is None and read("copies/HERD.DAT") == read("HERD.DAT")


def test_the_copy_never_replaces_the_herd_file():
    for folder in ["pc", "soft", "hard"]:
        os.mkdir(folder)
    add("A", path="pc/HERD.DAT")
    os.symlink("pc", "pc_link")
    os.symlink("../pc/HERD.DAT", "soft/HERD.DAT")
    os.link("pc/HERD.DAT", "hard/HERD.DAT")
    untouched = os.stat("pc/HERD.DAT").st_ctime_ns
    for herd in ["pc/HERD.DAT", "pc_link/HERD.DAT", "soft/HERD.DAT"]:
        for folder in ["pc", "pc_link/", os.path.abspath("pc"), "hard"]:
            assert b"it would replace the herd file" in scan_and_copy(folder, herd)
    assert scan_and_copy("soft", "soft/HERD.DAT") and os.path.islink("soft/HERD.DAT")
    assert os.stat("pc/HERD.DAT").st_ctime_ns == untouched and summary() == ["added A"]


def tree():
    return sorted(
        os.path.join(folder, name) for folder, folders, files in os.walk(".") for name in folders + files
    )


def expect_link_refused(option, *arguments):
    before = tree()
    result = subprocess.run([PROGRAM, *arguments], capture_output=True, text=True, timeout=10)
    assert (result.returncode, result.stdout) == (2, "") and tree() == before, result
    complaint = result.stderr.splitlines()[-1]
    assert "link" in complaint and f"{option} needs a folder of its own" in complaint, result
    assert complaint.count("--") == complaint.count(option), result


def test_a_link_that_leads_out_of_the_copys_or_the_feeds_folder():
    os.mkdir("pc")
    os.mkdir("farm")
    add("A", path="pc/HERD.DAT")
    os.symlink("../pc", "farm/pc")
    herd = "farm/pc/HERD.DAT"
    expect_link_refused("--copy-to", *watch_command("--copy-to", "farm", herd=herd, feed="new"))
    expect_link_refused("--feed", *watch_command(herd=herd, feed="farm"))
    expect_link_refused("--feed", *status_command(herd=herd, feed="farm"))


def test_each_path_through_each_link_either_works_or_is_refused_at_once():
    top = os.getcwd()
    holders = {"feed": "--feed", "copies": "--copy-to", "other": None}
    inside = ["real", "../{holder}/real", "{here}/{holder}/real", "../back"]
    outside = ["../pc", "{here}/pc", "../nowhere"]
    spellings = ["{holder}/link", "./{holder}//link", "{here}/{holder}/link", "pc/../{holder}/link", "alias"]
    names = {"herd": "HERD.DAT", "layout": "layout.json", "feed": "batches"}
    cases = itertools.product(holders, inside + outside, spellings, names)
    for number, (holder, destination, spelling, option) in enumerate(cases):
        if (holder, option) == ("feed", "feed") or (holder, destination) == ("other", "../nowhere"):
            continue
        here = os.path.join(top, str(number))
        for folder in ["pc", *(f"{name}/real" for name in holders)]:
            os.makedirs(f"{here}/{folder}")
            add("A", path=f"{here}/{folder}/HERD.DAT")
            shutil.copy(LAYOUT, f"{here}/{folder}")
        os.chdir(here)
        os.symlink(destination.format(holder=holder, here=here), f"{holder}/link")
        os.symlink(f"{holder}/real", "back")
        os.symlink(f"{holder}/link", "alias")
        if spelling != "alias":
            for folder in holders:
                os.symlink("../pc", f"{folder}/unused")

        paths = {"herd": "pc/HERD.DAT", "layout": "pc/layout.json", "feed": "feed"}
        paths[option] = f"{spelling.format(holder=holder, here=here)}/{names[option]}"
        status = status_command(**paths)
        watch = watch_command("--copy-to", "copies", **paths)
        if holders[holder] and destination in outside:
            for command in [watch, [*watch, "--once"]] + [status] * (holder == "feed"):
                expect_link_refused(holders[holder], *command)
        else:
            for command in [[*watch, "--once"], status]:
                result = subprocess.run([PROGRAM, *command], capture_output=True)
                assert result.returncode == 0, result


def test_links_in_a_folder_that_is_inside_the_other_or_is_reached_through_itself():
    os.makedirs("farm/inner")
    os.mkdir("farm/pc")
    add("A", path="farm/pc/HERD.DAT")
    os.symlink("../pc", "farm/inner/pc")
    os.symlink("..", "farm/up")
    scan = functools.partial(scan_command, herd="farm/inner/pc/HERD.DAT")
    output(*scan("--copy-to", "farm/inner", feed="farm"))
    output(*scan("--copy-to", "farm", feed="farm/inner"))
    expect_link_refused("--feed", *scan(feed="farm/inner"))
    expect_link_refused("--feed", *scan(feed="farm/up/farm"))

    # This only fails the copy.
    result = subprocess.run([PROGRAM, *scan("--copy-to", "farm/up/copies", feed="farm")])
    assert result.returncode == 1


def test_a_herd_file_that_permissions_hide_is_not_blamed_on_a_link():
    os.mkdir("feed/pc", 0o600)
    os.symlink("pc", "feed/link")
    result = subprocess.run(
        [PROGRAM, *scan_command(herd="feed/link/HERD.DAT")],
        stderr=subprocess.PIPE,
        preexec_fn=without(CAP_DAC_OVERRIDE, CAP_DAC_READ_SEARCH),
    )
    assert result.returncode == 1 and b"access is denied" in result.stderr, result


def test_a_backup_during_repacks_with_a_watcher_that_keeps_being_killed():
    chance = random.Random(2)
    for tag in range(50):
        add(f"T{tag}")
    first = read("HERD.DAT")
    slots = [first[at : at + 24] for at in range(HEADER.size, len(first), 24)]
    assert scan_and_copy("copies") is None
    finished = {first}
    for _ in range(15):
        with watching("--copy-to", "copies"):
            for _ in range(4):
                chance.shuffle(slots)
                finished.add(first[: HEADER.size] + b"".join(slots))
                with open("HERD.DAT", "wb", buffering=0) as file:
                    for piece in [first[: HEADER.size], *slots]:
                        file.write(piece)
                        assert read("copies/HERD.DAT") in finished
                time.sleep(chance.choice([0, 0.021, 0.025, 0.06]))
    add("last")
    with watching("--copy-to", "copies"):
        wait_for(lambda: read("copies/HERD.DAT"), read("HERD.DAT"))
    assert len(entries()) == 51


def needs_strace(test):
    return needs_root(test) if shutil.which("strace") else lambda: print("  skipped, since it needs strace")


def restart_during_a_hang(stop, calls, only_on=None):
    """strace holds these calls of the copy, and like a hung disk keeps their thread from ending."""

    def heed_signals():
        for kind in [signal.SIGINT, signal.SIGHUP]:
            signal.signal(kind, signal.SIG_DFL)

    def is_feed_free():
        return subprocess.run([PROGRAM, *scan_command()], stderr=subprocess.DEVNULL).returncode == 0

    add(f"A{len(entries())}")
    command = [PROGRAM, *watch_command("--copy-to", "copies", settle="20ms")]
    with contextlib.ExitStack() as stack:
        old = stack.enter_context(subprocess.Popen(command, stderr=subprocess.PIPE, preexec_fn=heed_signals))
        stack.callback(old.kill)
        wait_for(lambda: os.path.exists("copies/HERD.DAT") and read("copies/HERD.DAT"), read("HERD.DAT"))
        time.sleep(0.1)
        hang = ["-e", f"trace={calls}", "-e", f"inject={calls}:delay_enter=60s"]
        place = ["-P", os.path.realpath(only_on)] if only_on else []
        with open("trace", "wb") as trace:
            tracer = subprocess.Popen(["strace", "-f", "-p", str(old.pid), *hang, *place], stderr=trace)
        stack.enter_context(tracer)
        stack.callback(tracer.kill)
        wait_for(lambda: b"attached" in read("trace"), True)

        # No field covers the last byte, so this makes a copy and no entry.
        with open("HERD.DAT", "r+b") as file:
            file.seek(-1, os.SEEK_END)
            file.write(b"!")
        wait_for(lambda: any(f"{call}(".encode() in read("trace") for call in calls.split(",")), True)
        assert not is_feed_free()

        before = summary()
        old.send_signal(stop)
        deadline = time.monotonic() + 2
        while not is_feed_free():
            assert time.monotonic() < deadline, f"the feed is locked after {stop.name}, with {calls} hung"
        add(f"B{len(before)}")
        tracer.kill()

        # It ends by sending itself the signal, or with the shell's code for that if strace delays it.
        assert old.wait(10) in [-stop, 128 + stop] and summary() == before
        log = old.stderr.read().splitlines()
        assert len(log) == 2, f"it should log its start and its batch, and no more: {stop.name}, {calls}, {log}"
    assert is_feed_free() and summary() == [*before, f"added B{len(before)}"]


@needs_strace
def test_a_restart_while_the_copys_sync_hangs():
    restart_during_a_hang(signal.SIGTERM, "fsync")


@needs_strace
def test_any_request_to_stop_frees_the_feed_wherever_the_copy_hangs():
    """The rename is left out, as README.md says. Some of these hang the cleanup as well."""
    hangs = [
        ("openat2,newfstatat,unlinkat,close", "copies"),
        ("close", "copies"),
        ("read,pread64,close", "copies/HERD.DAT"),
        ("pwrite64,unlinkat", None),
        ("fsync,unlinkat", None),
        ("fsync,close", "copies"),
    ]
    for stop, hang in itertools.product([signal.SIGTERM, signal.SIGINT, signal.SIGHUP], hangs):
        restart_during_a_hang(stop, *hang)


def test_output_to_a_full_disk():
    add("A")
    output(*scan_command())
    for command in [["feed", "--feed", "feed"], ["table", "--feed", "feed"], CHECK, status_command()]:
        with open("/dev/full", "wb") as full:
            result = subprocess.run([PROGRAM, *command], stdout=full, stderr=subprocess.PIPE)
        assert result.returncode == 1 and b"the disk is full" in result.stderr, result


@needs_root
def test_a_repack_that_stalls_with_the_file_open():
    add("A")
    saved = read("HERD.DAT")
    with watching("--wait-for-close"):
        wait_for(summary, ["added A"])
        with open("HERD.DAT", "wb", buffering=0) as file:
            file.write(HEADER.pack(b"HERD", 0, 0))
            time.sleep(0.5)
            os.pwrite(file.fileno(), saved, 0)
        add("B")
        wait_for(summary, ["added A", "added B"])


def complaint_about_closing(**start):
    """Takes one reading with --wait-for-close, and returns why it wasn't accepted."""
    command = scan_command("--wait-for-close")
    result = subprocess.run([PROGRAM, *command], stderr=subprocess.PIPE, text=True, **start)
    return result.stderr if result.returncode else None


STILL_OPEN = "herdwatch: the herd file is still open for writing\n"


@needs_root
def test_a_writer_that_came_before_the_watcher_by_any_name():
    add("A", path="REAL.DAT")
    os.link("REAL.DAT", "ALIAS.DAT")
    os.symlink("REAL.DAT", "HERD.DAT")
    for name, mode in [("HERD.DAT", "r+b"), ("ALIAS.DAT", "ab")]:
        with open(name, mode):
            assert complaint_about_closing() == STILL_OPEN
    with open("HERD.DAT", "rb"), open("OTHER.DAT", "wb"):
        assert complaint_about_closing() is None
    assert summary() == ["added A"]


@needs_root
def test_a_writer_that_has_kept_only_a_mapping():
    add("A")
    # Python's own mmap keeps a descriptor open.
    libc = ctypes.CDLL(None)
    libc.mmap.restype = ctypes.c_void_p
    size, access = ctypes.c_size_t(1), mmap.PROT_READ | mmap.PROT_WRITE
    with open("HERD.DAT", "r+b") as file:
        at = libc.mmap(None, size, access, mmap.MAP_SHARED, file.fileno(), ctypes.c_long(0))
    assert complaint_about_closing() == STILL_OPEN
    assert libc.munmap(ctypes.c_void_p(at), size) == 0
    assert complaint_about_closing() is None


ONLY_A_THREAD = """
import ctypes, os, threading
herd = os.open("HERD.DAT", os.O_RDWR)
threading.Thread(target=os.read, args=(0, 1)).start()
ctypes.CDLL(None).pthread_exit(None)
"""


@needs_root
def test_a_writer_whose_first_thread_has_ended():
    add("A")
    with subprocess.Popen([sys.executable, "-c", ONLY_A_THREAD], stdin=subprocess.PIPE) as writer:
        try:
            wait_for(lambda: b"zombie" in read(f"/proc/{writer.pid}/status"), True)
            assert complaint_about_closing() == STILL_OPEN
        finally:
            writer.kill()
    assert complaint_about_closing() is None


def test_a_watcher_that_may_not_look_into_other_programs():
    """Root loses that right under Docker or a hardened service."""
    add("A")
    for mode in [0o666, 0o644]:
        os.chmod("HERD.DAT", mode)
        with open("HERD.DAT", "r+b"):
            complaint = complaint_about_closing(preexec_fn=without(CAP_SYS_PTRACE))
        assert complaint and "--wait-for-close needs" in complaint, complaint


@needs_root
def test_programs_that_come_and_go_do_not_hold_up_a_reading():
    add("A")
    churn = subprocess.Popen(["sh", "-c", "for i in $(seq 3000); do env true; done"])
    try:
        for _ in range(60):
            assert (complaint := complaint_about_closing()) is None, complaint
    finally:
        churn.kill()
        churn.wait()


def test_the_herd_program_is_never_locked_out():
    """An open that mustn't block fails during a lease, and so does a lock during another's."""
    add("A")
    saved = read("HERD.DAT"), os.stat("HERD.DAT").st_ctime_ns
    for options in [[], ["--wait-for-close"], ["--copy-to", "copies"], ["--copy-to", "."]]:
        with running(*watch_command("--recheck", "1ms", *options)):
            wait_for(summary, ["added A"])
            deadline = time.monotonic() + 3
            while time.monotonic() < deadline:
                file = os.open("HERD.DAT", os.O_RDWR | os.O_NONBLOCK)
                fcntl.flock(file, fcntl.LOCK_EX | fcntl.LOCK_NB)
                fcntl.lockf(file, fcntl.LOCK_EX | fcntl.LOCK_NB)
                os.close(file)
                time.sleep(0.00002)
    assert saved == (read("HERD.DAT"), os.stat("HERD.DAT").st_ctime_ns)


def test_a_busy_herd_program_a_follower_and_a_watcher_that_keeps_being_killed():
    chance = random.Random(1)
    add("first")
    with HerdFile("HERD.DAT") as herd, open("followed", "wb") as followed:

        def table():
            return {
                tag.decode().strip(): {"name": name.decode("cp850").strip(), "weight": str(weight)}
                for status, tag, name, weight in herd.slots
                if status == LIVE
            }

        def step():
            tag, weight = f"T{chance.randrange(12)}", chance.randrange(900)
            if chance.random() < 0.15:
                herd.pack()
            elif tag not in table():
                herd.add(tag, f"Cow {weight}", weight)
            elif chance.random() < 0.5:
                herd.weigh(tag, weight)
            else:
                herd.delete(tag)

        with running("feed", "--feed", "feed", "--follow", stdout=followed):
            for _ in range(15):
                with watching():
                    for _ in range(10):
                        step()
                        time.sleep(chance.choice([0, 0.005, 0.025, 0.06]))
            untouched = read("HERD.DAT"), os.stat("HERD.DAT").st_ctime_ns
            with watching():
                wait_for(lambda: json.loads(output("table", "--feed", "feed"))["animals"], table())
            wait_for(lambda: read("followed"), output("feed", "--feed", "feed"))
            assert untouched == (read("HERD.DAT"), os.stat("HERD.DAT").st_ctime_ns)

        # This is the replay that the README describes, as another tool would write it.
        replayed = {}
        for number, entry in enumerate(entries(), 1):
            assert entry["number"] == number
            assert (entry["tag"] in replayed) == (entry["change"] != "added")
            fields = replayed.setdefault(entry["tag"], {})
            for name, value in entry["from"].items():
                assert fields.pop(name) == value
            fields.update(entry["to"])
            if entry["change"] == "removed":
                assert replayed.pop(entry["tag"]) == {}
        assert replayed == table()


top = os.getcwd()
for name, test in list(globals().items()):
    if name.startswith("test_"):
        print(name, flush=True)
        os.makedirs(os.path.join(top, name, "feed"))
        os.chdir(os.path.join(top, name))
        test()
