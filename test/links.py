#!/usr/bin/env python3
"""Keeps a chart behind a symbolic link. The limits in package.stet bind only the built program."""
import fcntl, json, os, pty, struct, subprocess, termios


def run(arguments, keys):
    """Types the keys once the program has drawn something, and returns all that it wrote."""
    terminal, child_end = pty.openpty()
    fcntl.ioctl(child_end, termios.TIOCSWINSZ, struct.pack("HHHH", 24, 80, 0, 0))
    child = subprocess.Popen(
        [os.environ["PROGRAM"], *arguments], cwd="work",
        stdin=child_end, stdout=child_end, stderr=child_end,
        start_new_session=True, preexec_fn=lambda: fcntl.ioctl(0, termios.TIOCSCTTY, 0),
    )
    os.close(child_end)
    output = b""
    try:
        while piece := os.read(terminal, 1 << 16):
            output += piece
            if keys and b"quit" in output:
                os.write(terminal, keys.encode())
                keys = ""
    except OSError:
        pass
    assert child.wait() == 0, output.decode()
    return output.decode()


def expect_kept(arguments, real_file):
    run(arguments, "nfq")
    run(arguments, "nmq")
    with open(real_file) as file:
        assert [person["name"] for person in json.load(file)["family"]["people"]] == ["Ada", "Abel"]


os.mkdir("work")
os.mkdir("elsewhere")
os.symlink("../elsewhere", "work/lessons")
expect_kept(["lessons/smiths.json"], "elsewhere/smiths.json")
