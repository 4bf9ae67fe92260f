#!/usr/bin/env python3
"""A stand-in for the couriers' program. It needs a window of 132 by 43, and saves nothing."""
import curses
import sys
import time

# Each has its label, the label's row and column, the field's row and column, and its width.
FIELDS = [
    ("Crate number", 4, 4, 4, 34, 8),
    ("Lender", 4, 68, 4, 96, 28),
    ("Weight (kg)", 8, 4, 8, 34, 8),
    ("Insured value", 8, 68, 8, 96, 28),
    ("Humidity %", 12, 4, 12, 34, 3),
    ("Seal number", 12, 68, 12, 96, 12),
    ("Shock sensor", 18, 4, 18, 34, 8),
    ("Tilt sensor", 18, 68, 18, 96, 8),
    ("Damage seen", 26, 4, 27, 4, 120),
    ("Courier", 35, 68, 35, 96, 20),
]


def warning_for(values):
    humidity = values.get("Humidity %", "")
    if humidity.isdigit() and int(humidity) > 55:
        return f"WARNING: humidity {humidity}% is over the lender's limit of 55%"
    return ""


def paint(screen, values, active):
    screen.erase()
    screen.box()
    screen.addstr(1, 54, "CRATE CONDITION REPORT", curses.A_BOLD)
    screen.addstr(1, 120, time.strftime("%H:%M:%S"))
    for label, label_row, label_column, row, column, width in FIELDS:
        screen.addstr(label_row, label_column, label + ":")
        screen.addstr(row, column, values.get(label, "").ljust(width + 1), curses.A_UNDERLINE)
    screen.addstr(39, 4, "Tab: next field    Shift-Tab: previous field    F10: finish")
    screen.addstr(41, 60, warning_for(values), curses.A_BOLD)
    label, _, _, row, column, _ = FIELDS[active]
    screen.move(row, column + len(values.get(label, "")))


def fill_in(screen):
    if curses.COLS < 132 or curses.LINES < 43:
        return "This program needs a window of 132 by 43."
    values = {"Lender": "Rijksmuseum", "Insured value": "EUR 12,500,000.00"}
    active = 0
    screen.timeout(1000)
    while True:
        paint(screen, values, active)
        label, *_, width = FIELDS[active]
        key = screen.getch()
        if key == curses.KEY_F10:
            return None
        if key in (ord("\t"), ord("\n"), curses.KEY_DOWN):
            active = (active + 1) % len(FIELDS)
        elif key in (curses.KEY_BTAB, curses.KEY_UP):
            active = (active - 1) % len(FIELDS)
        elif key in (curses.KEY_BACKSPACE, 127, 8):
            values[label] = values.get(label, "")[:-1]
        elif 32 <= key < 127:
            values[label] = (values.get(label, "") + chr(key))[:width]


sys.exit(curses.wrapper(fill_in))
