"""Runs the built program, $PROGRAM, on a pseudo-terminal, with its list going to a file."""
import fcntl
import os
import pty
import select
import struct
import termios


class Session:
    def __init__(self, command):
        self.pid, self.terminal = pty.fork()
        if self.pid == 0:
            fcntl.ioctl(0, termios.TIOCSWINSZ, struct.pack("4H", 30, 100, 0, 0))
            os.environ["TERM"] = "xterm"
            os.execvp("sh", ["sh", "-c", command + " > printed.txt"])

    def read(self):
        assert select.select([self.terminal], [], [], 60)[0], "the program has gone quiet"
        try:
            return os.read(self.terminal, 65536)
        except OSError:
            return b""  # The program has closed the terminal.

    def press(self, keys, until):
        """Types the keys, and waits for a word to be drawn."""
        os.write(self.terminal, keys.encode())
        drawn = b""
        while until.encode() not in drawn:
            more = self.read()
            assert more, f"it ended without drawing {until}: {drawn}"
            drawn += more

    def finish(self, keys):
        """Types keys that quit, and returns what was printed."""
        os.write(self.terminal, keys.encode())
        while self.read():
            pass
        assert os.waitpid(self.pid, 0)[1] == 0
        with open("printed.txt", encoding="utf-8") as file:
            return file.read()
