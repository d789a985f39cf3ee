#!/usr/bin/env python3
# Releases programs that have added the package. Such a program proves some of the package's claims
# again, without the rest, so it can fail where the package's own proofs pass.
import re
import subprocess
import sys
import tempfile
from pathlib import Path

PACKAGE = Path(__file__).resolve().parent.parent


def run(folder, *command):
    done = subprocess.run(command, cwd=folder, capture_output=True, text=True)
    if done.returncode:
        sys.exit(f"`{' '.join(command)}` failed:\n{done.stdout}{done.stderr}")
    return done.stdout


# Makes a new program with only this code, as README.md says to, and expects its release to print
# these lines last.
def release(name, code, *lines):
    print(f"releasing {name}", flush=True)
    with tempfile.TemporaryDirectory() as folder:
        run(folder, "stet", "new", "host", "tool", "empty")
        host = Path(folder, "host")
        run(host, "stet", "add", str(PACKAGE), "local/arbiter")
        (host / "src/main.stet").write_text(code)
        run(host, "stet", "prove")
        run(host, "stet", "release")
        printed = run(host, "out/main")

    if tuple(printed.strip().splitlines()[-len(lines) :]) != lines:
        sys.exit(f"it printed:\n{printed}")


if __name__ == "__main__":
    release(
        "README.md's first example",
        re.search(r"```stet\n(.*?)```", (PACKAGE / "README.md").read_text(), re.DOTALL)[1],
        "stop process 0",
        *(f"unmap page {page} from process 0" for page in range(3)),
        "jobs use 1 page",
    )
