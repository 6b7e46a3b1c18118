#!/usr/bin/env python3
"""Labels a comment in the built program, types ahead of it, and undoes the label."""
from driver import Program

with open("comments.txt", "w") as file:
    file.write("My parcel is late\nI was charged twice\n")

program = Program("comments.txt", "work", "--topics", "shipping,billing")
program.press("", "Question 1")
program.press("1", "Saved shipping")
program.press("t\x1b/late fee\x1b\x7frefund", "Search: late refund")
program.press("\x1b\x1b/refund", "Search: refund")
program.press("\r\x1bu", "Undid shipping")
program.quit()
