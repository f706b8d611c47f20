"""Starts the built program on a terminal of its own, for the scripts in this folder."""
import fcntl, os, pty, struct, subprocess, termios


def start(arguments, rows, columns, folder=None):
    """Returns the process, and the end of its terminal that takes keys and gives its output."""
    terminal, child_end = pty.openpty()
    fcntl.ioctl(child_end, termios.TIOCSWINSZ, struct.pack("HHHH", rows, columns, 0, 0))
    child = subprocess.Popen(
        [os.environ["PROGRAM"], *arguments], cwd=folder,
        stdin=child_end, stdout=child_end, stderr=child_end,
        start_new_session=True, preexec_fn=lambda: fcntl.ioctl(0, termios.TIOCSCTTY, 0),
    )
    os.close(child_end)
    return child, terminal


def output_until_closed(terminal):
    """Yields each piece of output. Some systems report a closed terminal as an error."""
    try:
        while piece := os.read(terminal, 1 << 16):
            yield piece
    except OSError:
        pass
