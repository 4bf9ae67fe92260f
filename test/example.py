#!/usr/bin/env python3
"""Runs the example in README.md, with tmux as the terminal, and waits for the picture that it shows."""
import os
import shutil
import subprocess
import sys
import time
from pathlib import Path

if not shutil.which("tmux"):
    Path(os.environ["SKIP_FILE"]).write_text("tmux isn't installed\n")
    sys.exit()

project = Path(__file__).resolve().parent.parent
picture = (project / "README.md").read_text("utf-8").split("```text\n")[1].split("```")[0]


def tmux(*arguments):
    command = ["tmux", "-u", "-S", "./example-socket", "-f", "/dev/null", *arguments]
    env = {**os.environ, "LC_ALL": "C.UTF-8"}
    return subprocess.run(command, env=env, check=True, capture_output=True, encoding="utf-8").stdout


def see(text):
    deadline = time.monotonic() + 30
    while text not in (screen := tmux("capture-pane", "-p")):
        assert time.monotonic() < deadline, f"never saw:\n{text}\nbut:\n{screen}"
        time.sleep(0.05)


relay = ["timeout", "--foreground", "100", os.environ["PROGRAM"], project / "examples/crate_form.py"]
tmux("new-session", "-d", "-x", "32", "-y", "8", *relay, ";", "set", "status", "off")
try:
    see("Crate number")
    tmux("send-keys", "4471", "Tab", "Tab", "Tab", "Tab", "71", "Tab")
    see(picture)
finally:
    tmux("kill-server")
