#!/usr/bin/env python3
# Runs each case of support/resident.stet in a process of its own. Once a large list has been freed,
# later tables may come from memory that's already backed, and then no emergency seems to take any.
import ctypes
import os
import subprocess
import sys

PR_SET_THP_DISABLE = 41

# Only Linux says what's resident. Huge pages are turned off for this process and its children,
# since they hide a first write, and the kernel may make them in the middle of a measurement.
if (
    not os.path.exists("/proc/self/smaps_rollup")
    or ctypes.CDLL(None).prctl(PR_SET_THP_DISABLE, *map(ctypes.c_ulong, [1, 0, 0, 0])) != 0
):
    with open(os.environ.get("SKIP_FILE", "/dev/stderr"), "w") as reason:
        reason.write("resident memory can't be measured finely here\n")
    sys.exit(0)

subprocess.run(["stet", "build", "support/resident.stet", "-o", "tmp/resident"], check=True)
cases = subprocess.check_output(["tmp/resident"], text=True).splitlines()
if not cases:
    sys.exit("no cases were listed")

failed = [case for case in cases if subprocess.run(["tmp/resident", case]).returncode]
sys.exit(f"these cases failed: {failed}" if failed else 0)
