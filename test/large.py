#!/usr/bin/env python3
"""Edits large notes with the built program, and checks what it saves."""
import fcntl, os, pty, random, select, struct, termios, time

END_OF_NOTES, UP, TAB, SAVE, QUIT = "\x1b[1;5F", "\x1b[A", "\t", "\x13", "\x11"
CUT, PUT_BACK, ACID, BASE, SMALLEST = "\x0b", "\x19", "\x1bOQ", "\x1bOR", "\x1bOS"
TIME_LIMIT = 50


def edited(name, notes, keys):
    """Opens the notes on a terminal, presses the keys, and returns what was saved."""
    with open("large.txt", "w") as file:
        file.write(notes)

    start = time.monotonic()
    pid, terminal = pty.fork()
    if pid == 0:
        fcntl.ioctl(0, termios.TIOCSWINSZ, struct.pack("HHHH", 50, 120, 0, 0))
        os.execv(os.environ["PROGRAM"], ["margin", "large.txt"])

    output, keys = b"", keys + SAVE + QUIT
    while select.select([terminal], [], [], TIME_LIMIT)[0]:
        try:
            piece = os.read(terminal, 1 << 16)
        except OSError:
            piece = b""
        if not piece:
            break
        output += piece
        if keys and b"large.txt" in output:
            os.write(terminal, keys.encode())
            keys = ""
    else:
        os.kill(pid, 9)

    assert os.waitpid(pid, 0)[1] == 0, f"{name}: it didn't end cleanly"
    assert b"panic" not in output, f"{name}: it panicked"
    print(f"{name}: {time.monotonic() - start:.2f} s")
    with open("large.txt") as file:
        return file.read()


book = "Octane, C8H18, burns:\nC8H18 + O2 -> CO2 + H2O\n" * 20_000
saved = edited("40,000 lines", book, END_OF_NOTES + UP + TAB + END_OF_NOTES + "x" * 50)
assert saved == book[: book.rindex("C8H18 +")] + "2C8H18 + 25O2 -> 16CO2 + 18H2O\n" + "x" * 50

heading = "".join(f"Line {number}\n" for number in range(100))
saved = edited("100 lines moved", heading + book, CUT * 200 + END_OF_NOTES + PUT_BACK)
assert saved == book + heading

paragraph = "Add H2SO4 to the CuSO4.5H2O slowly. " * 1000
assert edited("a line of 36 KB", paragraph, "x" * 50) == "x" * 50 + paragraph

hydrate = "CuSO4" + " · 2 H2O" * 4000 + " -> CuSO4 + "
assert edited("4,000 spaced dots", hydrate + "H2O", TAB) == hydrate + "8000H2O"

chain = "Na+-->" * 2000 + "Cl-->2Cl"
assert edited("2,000 touching arrows", chain, "\x1b[Z") == chain

nested = "(" * 1000 + "H" + ")2" * 1000
assert edited("1,000 nested groups", f"H -> {nested}", TAB) == f"{2 ** 1000}H -> {nested}"

# Forty compounds of forty elements, which all break down into those elements.
random.seed(1)
symbols = """H He Li Be B C N O F Ne Na Mg Al Si P S Cl Ar K Ca
             Sc Ti V Cr Mn Fe Co Ni Cu Zn Ga Ge As Se Br Kr Rb Sr Y Zr""".split()
compounds = ["".join(f"{symbol}{random.randint(2, 9)}" for symbol in symbols) for _ in symbols]
dense = " + ".join(compounds) + " -> " + " + ".join(symbols)
assert edited("80 terms, many balances", dense, TAB + "\x1b[C" * 50) == dense

tangle = " + ".join(compounds[:20]) + " -> " + " + ".join(compounds[20:])
assert edited("40 terms, no balance", tangle, TAB + "\x1b[C" * 50) == tangle
assert edited("40 terms, no completion", tangle, ACID + BASE) == tangle

saved = edited("a skeleton after 40,000 lines", book + "Cu -> Cu2+", END_OF_NOTES + ACID)
assert saved == book + "Cu -> Cu2+ + 2e-"

skeletons = "SO2 -> SO3; " * 500
saved = edited("500 skeletons on a line", skeletons, BASE + "\x1b[C" * 10)
assert saved == "SO2 + 2OH- -> SO3 + H2O + 2e-; " + skeletons[len("SO2 -> SO3; "):]

oxide = "Fe" + nested.replace("H", "O")
saved = edited("a completion of 300 digits", f"{oxide} -> Fe", ACID)
assert saved == f"{oxide} + {2 ** 1001}H+ + {2 ** 1001}e- -> Fe + {2 ** 1000}H2O"

metals = [symbol for symbol in symbols if symbol not in ("H", "O")]
ores = " + ".join("2" + symbol + "O2" for symbol in metals)
saved = edited("76 terms completed", f"{ores} -> {' + '.join(metals)}", ACID)
assert saved == f"{ores} + 304H+ + 304e- -> {' + '.join('2' + metal for metal in metals)} + 152H2O"

saved = edited("lowest terms after 40,000 lines", book + "6O2 -> 4O3", END_OF_NOTES + SMALLEST)
assert saved == book + "3O2 -> 2O3"

doubled = "6O2 -> 4O3; "
saved = edited("500 doubled reactions on a line", doubled * 500, SMALLEST + "\x1b[C" * 10)
assert saved == "3O2 -> 2O3; " + doubled * 499

factor = 3 ** 2000
saved = edited("a factor of 950 digits", f"{factor * 2 ** 1000} H -> {factor} {nested}", SMALLEST)
assert saved == f"{2 ** 1000} H -> {nested}"

saved = edited("a chain of 300 sides", " -> ".join(["6O2", "4O3"] * 150), SMALLEST)
assert saved == " -> ".join(["3O2", "2O3"] * 150)
assert edited("80 terms, no smallest balance", "2" + dense, SMALLEST) == "2" + dense

shift_tab = "\x1b[Z"
distant = "2C + 2O2 -> 2CO2 (main product)" + " + some soot (and ash)" * 500 + " + some CO"
assert edited("500 pluses between words", distant, shift_tab + SMALLEST) == distant

heated = "CaCO3 " + "very " * 2000 + "hot at about 900 C -> CaO + CO2"
assert edited("2,000 words before a condition", heated, shift_tab + ACID) == heated

pasted = "2CH₄ + " * 4000 + "O₂ → CO₂"
assert edited("4,000 terms with subscripts", pasted, shift_tab) == pasted

slashed = "Ozone / O2 -> O3 / "
saved = edited("500 reactions between slashes", slashed * 500, TAB)
assert saved == "Ozone / 3O2 -> 2O3 / " + slashed * 499
