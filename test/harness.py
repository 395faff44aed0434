"""What the scripts that time the built program share. It has no #! line, so it isn't run itself."""
import dataclasses
import datetime
import os
import pathlib
import resource
import subprocess

PROGRAM = os.environ["PROGRAM"]
START, DAY = datetime.datetime(2025, 1, 1), 24 * 3600


@dataclasses.dataclass
class Run:
    exit_code: int
    stdout: str
    stderr: str
    seconds: float  # The processor's time, which hardly depends on the disk or on other work.
    bytes_written: int


def lines(seconds, value_at):
    """A reading at each of these seconds after START, whose temperature is `value_at(second)`."""
    return "".join(f"{START + datetime.timedelta(seconds=s):%FT%TZ} {value_at(s)}\n" for s in seconds)


def used():
    """The processor's seconds and the bytes written so far, counting the children that have ended."""
    counts = dict(line.split(": ") for line in pathlib.Path("/proc/self/io").read_text().splitlines())
    return resource.getrusage(resource.RUSAGE_CHILDREN).ru_utime, int(counts["wchar"])


def run(command, text="", timeout=None):
    """The input goes through a file, since writing it to a pipe would count as bytes written."""
    pathlib.Path("in").write_text(text)
    seconds_before, bytes_before = used()
    with open("in") as source:
        done = subprocess.run([PROGRAM, *command.split()], stdin=source, text=True, capture_output=True, timeout=timeout)
    seconds_after, bytes_after = used()
    return Run(done.returncode, done.stdout, done.stderr, seconds_after - seconds_before, bytes_after - bytes_before)


def set_up(folder, options):
    result = run(f"setup {folder} --low 2 --high 8 {options}")
    assert result.exit_code == 0, result


def log_all(folder, text, timeout=None):
    """Logs these lines, each of which has to be saved."""
    result = run(f"log {folder}", text, timeout)
    assert result.stdout == f"{len(text.splitlines())} saved, 0 already recorded, 0 refused\n", result
    return result
