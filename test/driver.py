"""Runs the built program, $PROGRAM, on a pseudo-terminal, and keeps track of its screen."""
import codecs
import fcntl
import os
import pty
import re
import select
import struct
import subprocess
import termios

ROWS, COLUMNS = 24, 80
PIECE = re.compile(r"\x1b\[([0-?]*)[ -/]*([@-~])|([^\x1b])")


class Program:
    def __init__(self, *arguments):
        self.keyboard, terminal = pty.openpty()
        fcntl.ioctl(terminal, termios.TIOCSWINSZ, struct.pack("4H", ROWS, COLUMNS, 0, 0))
        self.process = subprocess.Popen(
            [os.environ["PROGRAM"], *arguments],
            stdin=terminal,
            stdout=terminal,
            env={**os.environ, "TERM": "xterm"},
        )
        os.close(terminal)
        self.decoder = codecs.getincrementaldecoder("utf-8")()
        self.unread = ""
        self.cells = [[" "] * COLUMNS for _ in range(ROWS)]
        self.row = self.column = 0

    def screen(self):
        return "\n".join("".join(row) for row in self.cells)

    def draw(self, output):
        """Plays output on the screen. Of the escapes, only those that move or erase matter."""
        text, at = self.unread + self.decoder.decode(output), 0
        while piece := PIECE.match(text, at):
            at = piece.end()
            numbers, command, char = piece.groups()
            if command == "H":
                row, _, column = numbers.partition(";")
                self.row, self.column = int(row or 1) - 1, int(column or 1) - 1
            elif command == "K":
                start = 0 if numbers == "2" else self.column
                self.cells[self.row][start:] = [" "] * (COLUMNS - start)
            elif command == "J":
                self.cells = [[" "] * COLUMNS for _ in range(ROWS)]
            elif char and char >= " ":
                self.cells[self.row][self.column] = char
                self.column += 1
        self.unread = text[at:]

    def press(self, keys, expected):
        """Types the keys, and returns the screen once it shows the expected text."""
        os.write(self.keyboard, keys.encode())
        while expected not in self.screen():
            is_ready = select.select([self.keyboard], [], [], 30)[0]
            assert is_ready, f"it didn't show {expected!r}, but\n{self.screen()}"
            self.draw(os.read(self.keyboard, 1 << 16))
        return self.screen()

    def settle(self, keys, expected):
        """Waits for all of the next question. Flipping to the table and back draws it again."""
        self.press(keys, expected)
        # These are on the last row, which is drawn last, and each is written over the other.
        self.press("t", "t back")
        return self.press("t", "space skip")

    def quit(self):
        os.write(self.keyboard, b"q")
        try:
            while os.read(self.keyboard, 1 << 16):
                pass
        except OSError:
            pass  # On Linux, this is how a read says that the program has closed the terminal.
        assert self.process.wait() == 0
