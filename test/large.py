#!/usr/bin/env python3
"""Runs the built program on a large log, on a huge hole and on thousands of files."""
import json
import os
import subprocess
import time

START = 1767225600


def stamp(second):
    return time.strftime("%Y-%m-%dT%H:%M:%SZ", time.gmtime(START + second))


def line(second):
    return f"{stamp(second)} INFO [worker-12] handled a request in 12ms, with status 200\n".encode()


LINE_BYTES = len(line(0))


def bytes_read():
    """This counts the reads of finished children too."""
    with open("/proc/self/io") as counters:
        return int(counters.readline().split()[1])


def run(path, first, end, *options):
    command = [os.environ["PROGRAM"], "--from", stamp(first), "--to", stamp(end), *options, path]
    return subprocess.run(command, stdout=subprocess.PIPE, check=True, timeout=60).stdout


def survey(path, first, end, *options):
    before = bytes_read()
    output = run(path, first, end, "--json", *options)
    return json.loads(output)["services"], bytes_read() - before


def outline(service):
    return [
        (step["start"], step["end"]) if step["type"] == "read" else (step["from"], step["to"])
        for step in service["reading_list"]
    ]


# A day of 280 MB, with two silent minutes, is searched without reading a twentieth of it.
second_bytes = 40 * LINE_BYTES
with open("day.log", "wb") as log:
    for second in range(86400):
        if not 51000 <= second < 51120:
            log.write(line(second) * 40)

[service], read = survey("day.log", 50400, 52200)
assert outline(service) == [
    (50400 * second_bytes, (52200 - 120) * second_bytes),
    (stamp(51000), stamp(51120)),
], service
assert read < os.path.getsize("day.log") // 20, read
assert service["reading_list"][1]["kind"] == "silence", service
assert [note["kind"] for note in service["notes"]] == ["sampled"], service

# If a crash tore the last line before those minutes, they're lost, and the next line is still found.
restart = 51000 * second_bytes
with open("day.log", "r+b") as log:
    log.seek(restart - 30)
    log.write(bytes(30))

[service], read = survey("day.log", 51060, 52200)
assert outline(service) == [
    (stamp(51060), stamp(51120)),
    (restart, (52200 - 120) * second_bytes),
], service
assert service["reading_list"][0]["kind"] == "lost", service
assert read < os.path.getsize("day.log") // 20, read

# If it's excluded, it isn't read, even with --read-all.
services, read = survey("day.log", 51060, 52200, "--read-all", "--exclude", "day.*")
assert services == [] and read < 100_000, (services, read)
os.remove("day.log")

# Emptying a log under a writer that kept its offset leaves a hole, which isn't read through.
hole = (20 << 30) + 123
with open("sparse.log", "wb") as log:
    log.seek(hole)
    log.write(line(0) + line(60))

[service], read = survey("sparse.log", 0, 120)
assert outline(service) == [(hole, hole + 2 * LINE_BYTES)], service
assert read < 4 << 20, read
os.remove("sparse.log")

# Zeros at the end don't hide the lines after a hole, up to the largest hole that's read.
for hole, zeros in [(1_000_000, 10_000), (1_000_000, 1 << 30), (1 << 30, 10_000)]:
    with open("sparse.log", "wb") as log:
        log.seek(hole)
        log.write(line(0) + line(60))
        log.truncate(log.tell() + zeros)

    [service], _ = survey("sparse.log", 0, 120)
    assert outline(service) == [(hole, hole + 2 * LINE_BYTES)], (hole, zeros, service)
    os.remove("sparse.log")

# lastlog and faillog have a record for each user, at an offset that comes from the user's number.
# Wherever those are, and even if they're blank, the hole isn't read through or taken for a log.
for record in [b"\x10\x20\x30\x67pts/0".ljust(292, b"\0"), bytes(292), b"\x01".ljust(32, b"\0")]:
    for users in [[1_500_001_104, 1_500_001_300], [1000, 2_000_000_000], [10**8, 10**9, 4 * 10**9]]:
        with open("table", "wb") as table:
            for user in users:
                table.seek(len(record) * user)
                table.write(record)

        services, read = survey("table", 0, 120)
        assert services == [] and read < 2 << 30, (record, users, services, read)
        os.remove("table")

# 100 services, each of which has 50 files.
os.mkdir("many")
for number in range(100):
    for age in range(50):
        with open(f"many/s{number}.log.{age}", "wb") as log:
            first = (49 - age) * 60
            log.write((line(first) + line(first + 30)).replace(b"12ms", b"%02dms" % number))

services, _ = survey("many", 0, 3000)
assert [outline(service) for service in services] == [[(0, 2 * LINE_BYTES)] * 50] * 100

# Each one's 40 oldest are excluded, by as many patterns. Their minutes aren't called lost.
patterns = [f"--exclude=s*.log.{age}" for age in range(10, 50)]
services, _ = survey("many", 0, 3000, *patterns)
expected = [(stamp(0), stamp(2400))] + [(0, 2 * LINE_BYTES)] * 10
assert [outline(service) for service in services] == [expected] * 100
assert {service["reading_list"][0]["kind"] for service in services} == {"unknown"}
assert run("many", 0, 3000, *patterns).endswith(b"\n\nExcluded 4000 files\n")

# 2,000 hosts wrote the same line at midnight. Looking for copies doesn't compare every two of them.
for number in range(2000):
    os.makedirs(f"hosts/{number}")
    with open(f"hosts/{number}/syslog", "wb") as log:
        log.write(line(0) + line(1).replace(b"12ms", b"%04d" % number))

services, read = survey("hosts", 0, 60)
assert len(services) == 2000
assert read < 100 * 2000 * 2 * LINE_BYTES, read
