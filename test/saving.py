#!/usr/bin/env python3
"""Saves a large range and many services with the built program, and stops it partway."""
import filecmp
import os
import resource
import shutil
import signal
import subprocess
import time

START = 1767225600


def stamp(second):
    return time.strftime("%Y-%m-%dT%H:%M:%SZ", time.gmtime(START + second))


def command(*options):
    return [os.environ["PROGRAM"], "--from", stamp(0), "--to", stamp(3600), *options, "logs"]


def run(*options, **settings):
    return subprocess.run(command(*options), capture_output=True, timeout=120, **settings)


def limit_file_size():
    resource.setrlimit(resource.RLIMIT_FSIZE, (1 << 20, 1 << 20))


# The whole log is one range, of 4,500 lines a second and 340 MB.
os.mkdir("logs")
with open("logs/app.log", "wb") as log:
    for second in range(3600):
        log.write(f"{stamp(second)}\n".encode() * 4500)

# A write that fails leaves nothing.
failed = run("--save", "kept", preexec_fn=limit_file_size)
assert failed.returncode == 3 and failed.stdout == run().stdout, failed
assert os.listdir() == ["logs"]

# A kill leaves only the temporary folder, unless it came too late.
with subprocess.Popen(command("--save", "kept"), stdout=subprocess.DEVNULL) as killed:
    while os.listdir() == ["logs"] and killed.poll() is None:
        time.sleep(0.001)

    killed.kill()

if os.path.exists("kept"):
    assert filecmp.cmp("logs/app.log", "kept/001-app.log", shallow=False)
    shutil.rmtree("kept")

saved = run("--save", "kept", umask=0)
assert saved.returncode == 0 and saved.stderr == b"", saved
assert sorted(os.listdir()) == ["kept", "logs"]
assert filecmp.cmp("logs/app.log", "kept/001-app.log", shallow=False)
assert os.stat("kept").st_mode & 0o777 == 0o700
assert [os.stat(file).st_mode & 0o777 for file in os.scandir("kept")] == [0o600] * 3
peak_kib = resource.getrusage(resource.RUSAGE_CHILDREN).ru_maxrss
assert peak_kib < 64 << 10, peak_kib
shutil.rmtree("kept")


def write(name, text):
    with open(f"logs/{name}", "w") as log:
        log.write(text)


def save_named_despite(rotate):
    """Names each file, and rotates web.log while the large log is being copied."""
    write("web.log.1", f"{stamp(0)} old\n")
    write("web.log", f"{stamp(60)} new\n")
    names = [f"logs/{name}" for name in sorted(os.listdir("logs"))]
    with subprocess.Popen(command("--save", "kept")[:-1] + names, stdout=subprocess.PIPE) as saver:
        while os.listdir() == ["logs"] and saver.poll() is None:
            time.sleep(0.001)

        saver.send_signal(signal.SIGSTOP)
        rotate()
        was_late = any("002-web.log" in files for _, _, files in os.walk("."))
        saver.send_signal(signal.SIGCONT)
        report = saver.communicate(timeout=120)[0]

    with open("kept/002-web.log") as file:
        words = file.read().split()[1::2]

    shutil.rmtree("kept")
    for name in set(os.listdir("logs")) - {"app.log"}:
        os.remove(f"logs/{name}")

    return save_named_despite(rotate) if was_late else (saver.returncode, words, report)


def rename():
    os.rename("logs/web.log.1", "logs/web.log.2")
    os.rename("logs/web.log", "logs/web.log.1")
    write("web.log", "")


def delete():
    """On most disks, the new file gets the deleted one's inode."""
    os.remove("logs/web.log.1")
    write("web.log.2", f"{stamp(0)} x\n")


code, words, report = save_named_despite(rename)
assert (code, words) == (0, ["old", "new"]) and b"logs/web.log.2" in report, report
code, words, report = save_named_despite(delete)
assert (code, words) == (1, ["new"]) and b"out of date\n  logs/web.log.1\n" in report, report

# A crash's zeros make this range one byte more than the usual limit.
with open("logs/app.log", "wb") as log:
    log.write(f"{stamp(0)}\n".encode())
    log.seek((1 << 30) + 1 - 21)
    log.write(f"{stamp(1)}\n".encode())

over = run("--save", "kept")
assert over.returncode == 3 and b"1073741825 bytes, and --save-limit is 1073741824" in over.stderr
assert os.listdir() == ["logs"]
os.remove("logs/app.log")

# There are more services than numbers of three digits, or than files that may be open at once.
for number in range(1, 1201):
    with open(f"logs/s{number:04}.log", "w") as log:
        log.write(f"{stamp(number)} up\n")

many = run("--save", "kept", preexec_fn=lambda: resource.setrlimit(resource.RLIMIT_NOFILE, (64, 64)))
assert many.returncode == 0, many.stderr
for number in range(1, 1201):
    assert filecmp.cmp(f"logs/s{number:04}.log", f"kept/{number:03}-s{number:04}.log", shallow=False)
