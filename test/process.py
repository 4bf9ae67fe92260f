#!/usr/bin/env python3
"""Runs the built relay on a real pseudo-terminal, and checks how it treats its child."""
import fcntl
import os
import pty
import select
import signal
import struct
import subprocess
import termios
import time
from pathlib import Path


class Relay:
    def __init__(self, *arguments, env={}):
        self.master, self.slave = pty.openpty()
        os.set_blocking(self.master, False)
        self.resize(30, 8)
        self.modes = termios.tcgetattr(self.slave)
        self.output = self.unsent = b""
        self.process = subprocess.Popen(
            [os.environ["PROGRAM"], *arguments],
            stdin=self.slave, stdout=self.slave, stderr=self.slave,
            env={**os.environ, "TERM": "xterm", **env},
            start_new_session=True,
            preexec_fn=lambda: fcntl.ioctl(0, termios.TIOCSCTTY, 0),
        )

    def resize(self, columns, rows):
        fcntl.ioctl(self.master, termios.TIOCSWINSZ, struct.pack("HHHH", rows, columns, 0, 0))

    def pump(self):
        writers = [self.master] if self.unsent else []
        readable, writable, _ = select.select([self.master], writers, [], 0.05)
        if readable:
            self.output += os.read(self.master, 65536)
        if writable:
            self.unsent = self.unsent[os.write(self.master, self.unsent[:1024]):]
        return bool(readable)

    def until(self, condition):
        deadline = time.monotonic() + 40
        while not condition():
            assert time.monotonic() < deadline, self.output[-1000:]
            self.pump()

    def see(self, text):
        self.until(lambda: text.encode() in self.output)

    def exit_code(self):
        self.until(lambda: self.process.poll() is not None)
        while self.pump():
            pass
        assert termios.tcgetattr(self.slave) == self.modes, "the terminal wasn't restored"
        return self.process.returncode


def test_the_form_keeps_its_full_size():
    script = 'printf ready; read x; echo $(stty size) $TERM $COLUMNS >size; exit 3'
    relay = Relay("--columns", "200", "sh", "-c", script, env={"COLUMNS": "30"})
    relay.see("ready")
    for size in [(1, 1), (3, 2), (20, 5)]:
        relay.resize(*size)
        relay.pump()
    relay.unsent = b"\r"
    assert relay.exit_code() == 3
    assert Path("size").read_text() == "43 200 xterm-256color\n"


def test_ctrl_c_interrupts_the_form():
    relay = Relay("sh", "-c", "printf ready; exec sleep 60")
    relay.see("ready")
    relay.unsent = b"\x03"
    assert relay.exit_code() == 128 + signal.SIGINT


def test_the_forms_beep_is_heard():
    relay = Relay("sh", "-c", r"printf '\a'; read x")
    relay.see("\a")
    relay.unsent = b"\r"
    assert relay.exit_code() == 0


def test_the_forms_last_words_outlast_the_screen():
    relay = Relay("sh", "-c", "echo No database >&2; exit 1")
    assert relay.exit_code() == 1
    assert b"No database" in relay.output.split(b"\x1b[?1049l")[1]


def test_a_missing_form_is_reported():
    relay = Relay("no-such-form")
    assert relay.exit_code() == 127 and b"not found" in relay.output


def test_a_form_that_is_not_executable_is_reported():
    Path("notes.txt").write_text("Not a form")
    relay = Relay("./notes.txt")
    assert relay.exit_code() == 126 and b"notes.txt" in relay.output


def test_a_brief_warning_is_shown():
    script = r"stty -echo; printf ready; read x; printf '\33[?25l\33[41;61HERROR'; sleep 0.5; "
    script += r"printf '\33[2K\33[1;6H\33[?25h'; read x"
    relay = Relay("sh", "-c", script)
    relay.see("ready")
    relay.unsent = b"\r"
    relay.see("ERROR")
    relay.unsent = b"\r"
    assert relay.exit_code() == 0


def test_the_view_follows_a_cursor_that_keeps_visiting_a_spinner():
    Path("form.py").write_text(r"""
import itertools, os, select, time, tty
tty.setraw(0)
os.write(1, b"Seal: [    ]\33[5HWeight: [    ]" + b"\r\nNotes" * 20 + b"\33[30HHeight: [    ]\33[1;8H")
for spinner in itertools.islice(itertools.cycle(b"|/-\\"), 1000):
    if select.select([0], [], [], 0.085)[0]:
        if os.read(0, 1) != b"\t":
            break
        os.write(1, b"\33[30;10H")
    os.write(1, b"\0337\33[43HSyncing %c" % spinner)
    time.sleep(0.015)
    os.write(1, b"\0338")
""")
    relay = Relay("python3", "form.py")
    relay.see("Weight")
    relay.unsent = b"\t"
    relay.see("Height")
    relay.unsent = b"\r"
    assert relay.exit_code() == 0


def saving_form(file):
    relay = Relay("sh", "-c", f"trap 'sleep 0.3; : >{file}; exit' HUP; printf ready; read x")
    relay.see("ready")
    return relay


def test_the_form_can_save_when_the_relay_is_stopped():
    relay = saving_form("stopped")
    relay.process.terminate()
    assert relay.exit_code() == 128 + signal.SIGTERM
    assert Path("stopped").exists()


def test_the_form_can_save_when_the_handheld_drops():
    relay = saving_form("dropped")
    os.close(relay.master)
    relay.process.wait(20)
    assert Path("dropped").exists()


def test_no_key_is_lost_while_the_form_is_busy():
    keys = b"".join(b"%d\t" % n for n in range(40_000))
    relay = Relay("sh", "-c", f"stty raw -echo; printf ready; sleep 2; head -c {len(keys)} >keys")
    relay.see("ready")
    relay.unsent = keys
    assert relay.exit_code() == 0
    assert Path("keys").read_bytes() == keys


def test_a_long_pasted_scan_keeps_its_separators_under_a_hidden_cursor():
    code = b"".join(b"%d\x1d" % n for n in range(40_000))
    script = rf"stty raw -echo; printf '\33[?25lready'; head -c {len(code)} | tee code | tr '\35' ' '; sleep 1"
    relay = Relay("sh", "-c", script)
    relay.see("ready")
    relay.unsent = b"\x07\x1b" + b"\x1b[200~" + code + b"\x1b[201~"
    assert relay.exit_code() == 0
    assert Path("code").read_bytes() == code


def test_a_flood_on_a_large_screen():
    relay = Relay("--columns", "500", "--rows", "200", "sh", "-c", "seq 200000; printf END; read x")
    relay.see("END")
    relay.unsent = b"\r"
    assert relay.exit_code() == 0


def test_a_large_screen_full_of_fields_is_read_back():
    row = "Lid: 12  " * 50 + "Seal: [    ]"
    Path("page").write_text("\n".join([row] * 200) + "  END")
    relay = Relay("--columns", "500", "--rows", "200", "sh", "-c", "cat page; read x; echo $x >keys")
    relay.see("END")
    relay.unsent = b"\x07\x07"
    relay.see("Empty")
    relay.unsent = b"\x1b[C" * 200 + b"\x1b[F"
    relay.see("(end)")
    relay.unsent = b"4\r"
    assert relay.exit_code() == 0
    assert Path("keys").read_text() == "4\n"


for name, test in list(globals().items()):
    if name.startswith("test_"):
        print(name, flush=True)
        test()
