#!/usr/bin/env python3
"""Follows the built program's cards and booklets, for lessons of each kind."""

import sys

sys.dont_write_bytecode = True

from pupil import follow, follow_booklet, rebuild
from textbook import FAT, FAT_TAIL, NAMED, are_alike, molecule

# The search has to finish each of these in both directions, with the same number of moves.
CLASSROOM = [
    ("2 hydrogen + oxygen", "2 water"),
    ("nitrogen + 3 hydrogen", "2 ammonia"),
    ("2 carbon monoxide + oxygen", "2 carbon dioxide"),
    ("2 [Na] + 2 water", "2 [Na]O + hydrogen"),
    ("O=S(=O)=O + water", "OS(=O)(=O)O"),
    ("methane + chlorine", "CCl + hydrogen chloride"),
    ("2 ammonia + carbon dioxide", "urea + water"),
    ("3 ethyne", "benzene"),
    ("octane", "CC(C)CC(C)(C)C"),
    ("2 octane + 25 oxygen", "16 carbon dioxide + 18 water"),
    ("glucose", "2 ethanol + 2 carbon dioxide"),
    ("glucose + 6 oxygen", "6 carbon dioxide + 6 water"),
    ("sucrose + water", "glucose + fructose"),
    ("sucrose + water", "4 ethanol + 4 carbon dioxide"),
    ("sucrose + 12 oxygen", "12 carbon dioxide + 11 water"),
    ("salicylic acid + CC(=O)OC(C)=O", "aspirin + acetic acid"),
    ("4 glycine", "NCC(=O)NCC(=O)NCC(=O)NCC(=O)O + 3 water"),
    ("10 acetic acid + 10 ethanol", "10 ethyl acetate + 10 water"),
    (f"{FAT} + 3 water", f"OCC(O)CO + 3 {FAT_TAIL}C(=O)O"),
    ("CBr + [Mg]", "C[Mg]Br"),
    ("CBr + [K]I", "CI + [K]Br"),
    ("[Ca]=O + water", "O[Ca]O"),
    ("FP(F)F + FF", "FP(F)(F)(F)F"),
]

# These are too large to finish, and still have to give a card that works.
TOO_LARGE = [
    ("20 glucose", "40 ethanol + 40 carbon dioxide"),
    ("C" * 2000, "octane + 996 ethene"),
    ("10000 hydrogen + 5000 oxygen", "10000 water"),
]

# The usual kit can't build these. The last has the most balls that a side may.
OWN_KIT = [
    ("O=[Fe]O[Fe]=O + 2 [Al]", "O=[Al]O[Al]=O + 2 [Fe]"),
    ("O=[Fe]O[Fe]=O + 3 [C]#[O]", "2 [Fe] + 3 carbon dioxide"),
    ("2 [C]#[O] + hydrogen", "2 C#O"),
    ("2 [AlH3]", "[AlH2]1[H][AlH2][H]1"),
    ("25000 [AlH3]", "12500 [AlH2]1[H][AlH2][H]1"),
]

# In each, an early molecule needs sticks that a later one frees. The last has the most balls that a
# side may.
SHORT_OF_STICKS = [
    ("2 [H] + oxygen", "hydrogen + 2 [O]"),
    ("2 [Na] + chlorine + 2 [Mg]=O", "2 [Na]Cl + 2 [Mg] + oxygen"),
    ("4 [N] + 3 oxygen", "2 nitrogen + 6 [O]"),
    ("50000 [H] + 25000 chlorine", "25000 hydrogen + 50000 [Cl]"),
]

for start, target in CLASSROOM:
    forward, backward = follow(start, target), follow(target, start)
    assert forward == backward and forward[1], (start, target, forward, backward)

for start, target in TOO_LARGE:
    assert not follow(start, target)[1], (start, target)

# A repeated lesson takes no more moves than copies of its single lesson.
assert follow("60 glucose", "30 sucrose + 30 water") == (240, False)
assert follow("40 salicylic acid + 40 CC(=O)OC(C)=O", "40 aspirin + 40 acetic acid") == (160, False)

# Spares add no moves.
assert follow("61 glucose", "30 sucrose + 30 water + glucose") == (240, False)

follow_booklet(CLASSROOM + TOO_LARGE[:1], {"H": 2, "N": 3, "O": 3})
follow_booklet(OWN_KIT, {"Al": 4, "Fe": 3, "H": 2, "O": 3})

for lesson in SHORT_OF_STICKS:
    follow(*lesson)
    follow_booklet([lesson], {"H": 1})

follow_booklet(SHORT_OF_STICKS[:3], {"H": 1})

# The program lists its names when it's given one that it doesn't know.
known = rebuild("unobtainium", "water").stderr.split("or one of: ")[1].strip().split(", ")
assert known == sorted(NAMED), known
for name in NAMED:
    assert follow(name, name) == (0, True), name
    for other in NAMED:
        assert are_alike(molecule(name), molecule(other)) == (name == other), (name, other)

for arguments, exit_code in [
    (("water", "oxygen"), 1),
    (("H2O", "water"), 2),
    (("water",), 2),
    (("1000000000 water", "1000000000 water"), 2),
]:
    done = rebuild(*arguments)
    assert (done.returncode, done.stdout) == (exit_code, "") and done.stderr, done
