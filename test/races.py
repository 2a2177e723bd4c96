#!/usr/bin/env python3
"""Races the built program, $PROGRAM, against itself and other renamers, on the real kernel."""
import itertools
import multiprocessing
import os
import random
import shutil
import signal
import subprocess
import time
from contextlib import contextmanager

PROGRAM = os.environ["PROGRAM"]


def start(box, *words):
    return subprocess.Popen(
        [PROGRAM, box, *words], stdout=subprocess.PIPE, stderr=subprocess.PIPE, text=True
    )


def finish(process):
    output, errors = process.communicate()
    assert process.returncode == 0 and not errors, (process.args[:4], process.returncode, errors)
    return output.splitlines()


def run(box, *words):
    return finish(start(box, *words))


def fill(box, count):
    """Makes a mailbox with unmarked messages in cur, and returns their ids."""
    run(box, "init")
    ids = [f"m{number:06}" for number in range(count)]
    for id in ids:
        with open(f"{box}/cur/{id}:2,", "w") as file:
            file.write(f"Subject: {id}\n\n")
    return ids


def link_and_unlink(source, target):
    if source != target:
        os.link(source, target)
        os.unlink(source)


def keep_renaming(box, ids, directories, rename, stop):
    paths = {id: f"{box}/cur/{id}:2," for id in ids}
    deadline = time.monotonic() + 300
    while not stop.is_set() and time.monotonic() < deadline:
        for id in random.choices(ids, k=200):
            marks = random.choice(["", "R", "S", "RS"])
            path = f"{box}/{random.choice(directories)}/{id}:2,{marks}"
            rename(paths[id], path)
            paths[id] = path


@contextmanager
def meanwhile(work, *arguments):
    """Runs `work` in another process, and passes it an event that tells it to stop."""
    stop = multiprocessing.Event()
    process = multiprocessing.get_context("fork").Process(target=work, args=(*arguments, stop))
    process.start()
    try:
        yield
    finally:
        stop.set()
        process.join()
    assert process.exitcode == 0


def listings_miss_nothing():
    ids = fill("listing", 5000)
    with meanwhile(keep_renaming, "listing", ids, ["new", "cur"], os.rename):
        for _ in range(10):
            assert sorted(line.split("\t")[0] for line in run("listing", "list")) == ids


def changes_has_no_deletion(box, rename):
    ids = fill(box, 5000)
    for shelf in ["tmp", "new", "cur"]:
        os.makedirs(f"{box}/.Work/{shelf}")
    assert len(run(box, "changes", "ann")) == len(ids)
    with meanwhile(keep_renaming, box, ids, ["new", "cur", ".Work/new", ".Work/cur"], rename):
        for _ in range(20):
            kinds = {line.split("\t")[0] for line in run(box, "changes", "ann")}
            assert kinds <= {"moved", "marked"}, kinds


def renames_are_not_deletions():
    changes_has_no_deletion("changes", os.rename)


def links_are_not_deletions():
    changes_has_no_deletion("links", link_and_unlink)


def keep_making_folders(box, id, stop):
    """Moves a message on to a new folder every 10 ms, and removes the one that it leaves."""
    folder = box
    for number in range(6000):
        if stop.wait(0.01):
            return
        previous, folder = folder, f"{box}/.F{number}"
        os.makedirs(f"{folder}/cur")
        os.rename(f"{previous}/cur/{id}:2,", f"{folder}/cur/{id}:2,")
        if previous != box:
            shutil.rmtree(previous)
    raise AssertionError("the listings hadn't ended after a minute")


def new_folders_hold_up_no_listing():
    ids = fill("folders", 50000)
    assert len(run("folders", "changes", "ann")) == len(ids)
    with meanwhile(keep_making_folders, "folders", ids[0]):
        for _ in range(5):
            changes = [line.split("\t")[:2] for line in run("folders", "changes", "ann")]
            assert changes in ([], [["moved", ids[0]]]), changes


def keep_renaming_folder(box, stop):
    deadline = time.monotonic() + 120
    while not stop.is_set():
        assert time.monotonic() < deadline, "the listing hadn't ended after two minutes"
        os.rename(f"{box}/.Work", f"{box}/.Play")
        os.rename(f"{box}/.Play", f"{box}/.Work")


def a_restless_folder_is_never_guessed_at():
    """The listing may find a lull, if the renamer isn't scheduled. Otherwise it has to give up."""
    ids = fill("restless", 20000)
    run("restless", "move", "Work", ids[0])
    run("restless", "changes", "ann")
    with meanwhile(keep_renaming_folder, "restless"):
        reader = start("restless", "changes", "ann", "--peek")
        output, errors = reader.communicate()
    assert (reader.returncode, output, errors) in [
        (1, "", "mailfold: the mailbox is changing too fast to be listed; try again\n"),
        (0, "", ""),
        (0, f"moved\t{ids[0]}\tPlay\t-\n", ""),
    ], (reader.returncode, output, errors)


def a_stopped_reader_recovers():
    """While a reader is stopped, the kernel's queue of reports overflows."""
    ids = fill("stopped", 20000)
    reader = start("stopped", "list")
    while reader.poll() is None and not has_watcher(reader.pid):
        pass
    reader.send_signal(signal.SIGSTOP)
    try:
        run("stopped", "mark", "--set", "read", *ids)
    finally:
        reader.send_signal(signal.SIGCONT)
    assert sorted(line.split("\t")[0] for line in finish(reader)) == ids


def run_past_overflow(box, words, has_begun, work):
    """Stops a command once it has begun, and fills its queue, so that `work` goes unreported."""
    with open(f"{box}.out", "w") as output:
        process = subprocess.Popen([PROGRAM, box, *words], stdout=output)
    while process.poll() is None and not has_begun(process.pid):
        pass
    process.send_signal(signal.SIGSTOP)
    try:
        if process.returncode is None:
            os.waitid(os.P_PID, process.pid, os.WSTOPPED | os.WEXITED | os.WNOWAIT)
        open(f"{box}/noise", "w").close()
        for _ in range(int(open("/proc/sys/fs/inotify/max_queued_events").read()) // 4 + 1):
            os.rename(f"{box}/noise", f"{box}/more-noise")
            os.rename(f"{box}/more-noise", f"{box}/noise")
        work()
    finally:
        process.send_signal(signal.SIGCONT)
    assert process.wait() == 0
    return open(f"{box}.out").read().splitlines()


def an_overflow_is_no_deletion():
    ids = fill("lost", 20000)
    run("lost", "changes", "ann")

    def move_all():
        run("lost", "move", "Work", *ids)

    lines = run_past_overflow("lost", ["changes", "ann"], has_watcher, move_all)
    assert lines + run("lost", "changes", "ann") == [f"moved\t{id}\tWork\t-" for id in ids]


def an_overflow_loses_no_mark():
    ids = fill("unmarked", 10000)
    run_past_overflow(
        "unmarked",
        ["mark", "--set", "flagged", *ids],
        lambda _: not os.path.exists(f"unmarked/cur/{ids[0]}:2,"),
        lambda: run("unmarked", "mark", "--set", "read", *ids),
    )
    assert sorted(os.listdir("unmarked/cur")) == [f"{id}:2,FS" for id in ids]


def an_overflow_expires_nothing_flagged():
    ids = fill("unexpired", 10000)
    flagged = set()

    def flag_half():
        for number, id in enumerate(ids):
            path = f"unexpired/cur/{id}:2,"
            if os.path.exists(path):
                os.rename(path, path + "FS"[number % 2])
                if number % 2 == 0:
                    flagged.add(id)

    printed = run_past_overflow(
        "unexpired",
        ["expire", "INBOX", "--days", "0"],
        lambda _: not os.path.exists(f"unexpired/cur/{ids[0]}:2,"),
        flag_half,
    )
    assert set(os.listdir("unexpired/cur")) == {f"{id}:2,F" for id in flagged}
    assert printed == sorted(set(ids) - flagged)


def has_watcher(pid):
    try:
        descriptors = os.listdir(f"/proc/{pid}/fd")
        return any("inotify wd:" in open(f"/proc/{pid}/fdinfo/{fd}").read() for fd in descriptors)
    except OSError:
        return False


def every_marker_gets_its_way():
    ids = fill("marks", 2000)
    marks = ["draft", "flagged", "passed", "replied", "read", "trashed"]
    processes = [start("marks", "mark", "--set", mark, *ids) for mark in marks]
    processes.append(start("marks", "move", "Work", *ids))
    for process in processes:
        finish(process)
    assert sorted(os.listdir("marks/.Work/cur")) == [f"{id}:2,DFPRST" for id in ids]
    assert os.listdir("marks/cur") == []


def expiry_spares_what_was_flagged():
    ids = fill("expiry", 5000)
    for id in ids:
        os.utime(f"expiry/cur/{id}:2,", (0, 0))
    with open("expired", "w") as output:
        expiry = subprocess.Popen([PROGRAM, "expiry", "expire", "INBOX", "--days", "1"], stdout=output)

    # Once expiry has its listing and has begun to remove, this flags from the other end.
    while expiry.poll() is None and os.path.exists(f"expiry/cur/{ids[0]}:2,"):
        pass
    flagged = set()
    for id in reversed(ids):
        try:
            os.rename(f"expiry/cur/{id}:2,", f"expiry/cur/{id}:2,F")
            flagged.add(id)
        except FileNotFoundError:
            pass

    assert expiry.wait() == 0
    assert set(os.listdir("expiry/cur")) == {f"{id}:2,F" for id in flagged}
    assert open("expired").read().split() == sorted(set(ids) - flagged)


def each_message_is_passed_on_once():
    ids = fill("passed", 5000)
    words = ["mark", "--from", "INBOX", "--unless", "passed", "--set", "passed"]
    processes = [start("passed", *words) for _ in range(4)]
    reader = start("passed", "mark", "--set", "read", *reversed(ids))
    printed = [finish(process) for process in processes]
    finish(reader)
    assert all(lines == sorted(lines) for lines in printed)
    assert sorted(sum(printed, [])) == ids
    assert sorted(os.listdir("passed/cur")) == [f"{id}:2,PS" for id in ids]


def picking_misses_nothing():
    ids = fill("picked", 5000)
    with meanwhile(keep_renaming, "picked", ids, ["new", "cur"], os.rename):
        for _ in range(5):
            lines = run("picked", "list", "--unless", "flagged", "--if", "Subject contains m")
            assert sorted(line.split("\t")[0] for line in lines) == ids


def what_is_restored_stays(box, *words):
    ids = fill(box, 5000)
    assert run(box, "mark", "--from", "INBOX", "--set", "trashed") == ids
    for id in ids:
        os.utime(f"{box}/cur/{id}:2,T", (0, 0))
    with open(f"{box}.out", "w") as output:
        process = subprocess.Popen([PROGRAM, box, *words, "--if", "trashed"], stdout=output)

    # Once it has begun, this restores every other message from the far end, and reads the rest.
    while process.poll() is None and os.path.exists(f"{box}/cur/{ids[0]}:2,T"):
        pass
    restored = set()
    for number, id in enumerate(reversed(ids)):
        try:
            os.rename(f"{box}/cur/{id}:2,T", f"{box}/cur/{id}:2,{'ST' if number % 2 else ''}")
            if number % 2 == 0:
                restored.add(id)
        except FileNotFoundError:
            pass

    assert process.wait() == 0
    assert set(os.listdir(f"{box}/cur")) == {f"{id}:2," for id in restored}
    assert open(f"{box}.out").read().split() == sorted(set(ids) - restored)


def emptying_the_trash_spares_what_was_restored():
    what_is_restored_stays("emptied", "expire", "INBOX", "--days", "1")
    what_is_restored_stays("swept", "move", "Trash", "--from", "INBOX")


def fill_newest_first(box, count):
    ids = fill(box, count)
    for number, id in enumerate(reversed(ids)):
        os.utime(f"{box}/cur/{id}:2,", (number, number))
    return ids


def trims_at_once_leave_the_newest():
    ids = fill_newest_first("trimmed", 5000)
    for id in ids[::3]:
        shutil.copy(f"trimmed/cur/{id}:2,", f"trimmed/new/{id}")
        os.utime(f"trimmed/new/{id}", (0, 0))
    words = ["expire", "INBOX", "--keep", "100"]
    processes = [start("trimmed", *words) for _ in range(2)]

    # Two more count the messages while the first two are removing them.
    while processes[0].poll() is None and os.path.exists(f"trimmed/cur/{ids[100]}:2,"):
        pass
    processes += [start("trimmed", *words) for _ in range(2)]
    assert {id for process in processes for id in finish(process)} == set(ids[100:])
    assert sorted(os.listdir("trimmed/cur")) == [f"{id}:2," for id in ids[:100]]
    assert sorted(os.listdir("trimmed/new")) == ids[:100:3]


def a_trim_counts_what_is_being_renamed():
    ids = fill_newest_first("counted", 5000)
    with meanwhile(keep_renaming, "counted", ids[:2500], ["new", "cur"], os.rename):
        assert run("counted", "expire", "INBOX", "--keep", "2500") == ids[2500:]
    assert [line.split("\t")[0] for line in run("counted", "list")] == ids[:2500][::-1]


def a_renamed_folder_is_never_skipped_in_silence():
    """The folder is renamed once the first message has gone, and may come back at once."""
    with open("rules", "w") as rules:
        rules.write("Subject contains m -> Play\n")
    commands = [
        ["file", "rules", "--from", "Work"],
        ["mark", "--set", "read", "--from", "Work"],
        ["move", "Play", "--from", "Work"],
        ["expire", "Work", "--keep", "0"],
    ]
    for number, (words, comes_back) in enumerate(itertools.product(commands, [False, True])):
        box = f"renamed{number}"
        ids = fill(box, 3000)
        run(box, "move", "Work", "--from", "INBOX")
        process = start(box, *words)
        while process.poll() is None and os.path.exists(f"{box}/.Work/cur/{ids[0]}:2,"):
            pass
        os.rename(f"{box}/.Work", f"{box}/.Old")
        if comes_back:
            time.sleep(0.05)
            os.rename(f"{box}/.Old", f"{box}/.Work")
        output, errors = process.communicate()
        left = set(os.listdir(f"{box}/{'.Work' if comes_back else '.Old'}/cur"))
        handled = [id for id in ids if f"{id}:2," not in left]
        assert [line.split("\t")[0] for line in output.splitlines()] == handled, words
        if process.returncode == 0:
            assert handled == ids and not errors, (words, errors)
        else:
            assert process.returncode == 1 and "Work" in errors, (words, errors)


def inits_at_once_all_succeed():
    script = '"$0" "$1" init && "$0" "$1" deliver < /dev/null > /dev/null'
    for number in range(20):
        box = f"fresh{number}"
        processes = [subprocess.Popen(["sh", "-c", script, PROGRAM, box]) for _ in range(8)]
        assert [process.wait() for process in processes] == [0] * 8
        assert len(os.listdir(f"{box}/new")) == 8


for check in [
    inits_at_once_all_succeed,
    listings_miss_nothing,
    renames_are_not_deletions,
    links_are_not_deletions,
    new_folders_hold_up_no_listing,
    a_restless_folder_is_never_guessed_at,
    a_renamed_folder_is_never_skipped_in_silence,
    a_stopped_reader_recovers,
    an_overflow_is_no_deletion,
    an_overflow_loses_no_mark,
    an_overflow_expires_nothing_flagged,
    every_marker_gets_its_way,
    expiry_spares_what_was_flagged,
    each_message_is_passed_on_once,
    picking_misses_nothing,
    emptying_the_trash_spares_what_was_restored,
    trims_at_once_leave_the_newest,
    a_trim_counts_what_is_being_renamed,
]:
    started = time.monotonic()
    check()
    print(f"{check.__name__}: {time.monotonic() - started:.1f} s")
