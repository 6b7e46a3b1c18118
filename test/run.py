#!/usr/bin/env python3
"""Labels a comment in the built program, and undoes it."""
from driver import Program

with open("comments.txt", "w") as file:
    file.write("My parcel is late\nI was charged twice\n")

program = Program("comments.txt", "work", "--topics", "shipping,billing")
program.press("", "Question 1")
program.press("1", "Saved shipping")
program.press("u", "Undid shipping")
program.quit()
