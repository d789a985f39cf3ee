#!/usr/bin/env python3
# Releases programs that have added the package. Such a program proves some of the package's claims
# again, without the rest, so it can fail where the package's own proofs pass.
import re
import subprocess
import sys
import tempfile
from pathlib import Path

PACKAGE = Path(__file__).resolve().parent.parent


def run(folder, *command):
    done = subprocess.run(command, cwd=folder, capture_output=True, text=True)
    if done.returncode:
        sys.exit(f"`{' '.join(command)}` failed:\n{done.stdout}{done.stderr}")
    return done.stdout


# Makes a new program with only this code, as README.md says to, and expects its release to print
# these lines last.
def release(name, code, *lines):
    print(f"releasing {name}", flush=True)
    with tempfile.TemporaryDirectory() as folder:
        run(folder, "stet", "new", "host", "tool", "empty")
        host = Path(folder, "host")
        run(host, "stet", "add", str(PACKAGE), "local/arbiter")
        (host / "src/main.stet").write_text(code)
        run(host, "stet", "prove")
        run(host, "stet", "release")
        printed = run(host, "out/main")

    if tuple(printed.strip().splitlines()[-len(lines) :]) != lines:
        sys.exit(f"it printed:\n{printed}")


def readme_block(language):
    return re.search(rf"```{language}\n(.*?)```", (PACKAGE / "README.md").read_text(), re.DOTALL)[1]


if __name__ == "__main__":
    release("README.md's example", readme_block("stet"), *readme_block("text").splitlines())
