"""Runs the built program, and follows a printed card or booklet as a pupil would."""

import os
import re
import subprocess
from collections import Counter

from textbook import HOLES, are_alike, element, molecule

LABEL = r"[A-Z][a-z]?\d+"
STEP = rf"(\d+)\. (Pull|Add) a stick between ({LABEL}) and ({LABEL})\."

# These are the only SMILES in the scripts that look like formulas and get unwritten hydrogens.
READ_AS = {"CCl": "CH3Cl", "CBr": "CH3Br", "CI": "CH3I"}


def rebuild(*arguments):
    return subprocess.run([os.environ["PROGRAM"], *arguments], capture_output=True, text=True)


def card_for(*arguments, warnings):
    done = rebuild(*arguments)
    assert (done.returncode, done.stderr) == (0, warnings), done
    return done.stdout


def names_in(side):
    terms = [re.fullmatch(r"(?:(\d+) )?(.+)", term).groups() for term in side.split(" + ")]
    return [name for count, name in terms for _ in range(int(count or 1))]


def warnings_for(start, target, where=""):
    return "".join(f"rebuild: {where}{name} was read as {READ_AS[name]}\n"
                   for name in dict.fromkeys(names_in(start) + names_in(target)) if name in READ_AS)


def read_model(card, heading, side):
    """Returns the balls, sticks and molecules under a heading, which has to show the side's."""
    section = card.split(heading + "\n")[1].split("\n\n")[0]
    balls, sticks, molecules = set(), Counter(), []
    for name, entry in zip(names_in(side), re.split(r"\n  (?! )", section), strict=True):
        title, formula, contents = re.fullmatch(
            r"(.+) \((\w+)\): (.+)", " ".join(entry.split())).groups()
        shown = {ball: Counter() for ball in re.findall(LABEL, contents)}
        for a, bond, b in re.findall(f"({LABEL})([-=#])({LABEL})", contents):
            assert b not in shown[a], entry
            shown[a][b] = shown[b][a] = sticks[frozenset((a, b))] = "-=#".index(bond) + 1

        assert title == name and are_alike(molecule(name), shown), entry
        counts = {symbol: int(n or 1) for symbol, n in re.findall(r"([A-Z][a-z]?)(\d*)", formula)}
        assert counts == Counter(map(element, shown)), entry
        assert balls.isdisjoint(shown), entry
        balls.update(shown)
        molecules.append((name, shown))

    return balls, sticks, molecules


def check_order(card, molecules, sticks_at_start, max_sticks):
    """Each heading has to be the next molecule's that has steps, and to take all that touch it."""
    place = {ball: at for at, (_, shown) in enumerate(molecules) for ball in shown}
    last, in_use = -1, sticks_at_start
    sections = [part for part in card.split("\n\n") if part.startswith("Steps for ")]
    assert sum(part.count("\n") for part in sections) == card.count(" a stick between "), card
    for section in sections:
        steps = [(verb, min(place[a], place[b])) for _, verb, a, b in re.findall(STEP, section)]
        own = steps[-1][1]
        assert own > last and section.startswith(f"Steps for {molecules[own][0]}:\n"), section
        assert steps == sorted(steps, key=lambda step: (step[0] == "Add", step[1])), section
        last = own

        # A later molecule's pull is only taken if this one then uses every stick.
        in_use += sum(1 if verb == "Add" else -1 for verb, _ in steps)
        for verb, first in steps:
            is_early = first > own and verb == "Pull" and in_use == max_sticks
            assert first == own or is_early, section


def check_heading(card, title, balls, sticks_at_start, sticks_at_end):
    """The heading has to list just the balls, and the sticks at the start and the end."""
    shown_title, parts = card.split("\n\n")[:2]
    assert shown_title.split() == title.split(), card
    balls_line, sticks_line = parts.split("\n")
    listed = [part.split() for part in balls_line.removeprefix("Balls: ").split(", ")]
    assert balls == {f"{symbol}{n + 1}" for count, symbol in listed for n in range(int(count))}, card

    count, more, left = re.fullmatch(
        r"Sticks: (\d+)(?:, and (\d+) more for the rebuild|, with (\d+) left over at the end)?",
        sticks_line).groups("0")
    assert int(count) == sticks_at_start, card
    assert int(count) + int(more) - int(left) == sticks_at_end, card


def follow(start, target, *options):
    """Returns the number of moves, and whether the card says that none is shorter."""
    card = card_for(*options, start, target, warnings=warnings_for(start, target))
    moves, _, _ = follow_card(card, start, target, HOLES)
    return moves, "No card can take fewer moves." in card


def follow_card(card, start, target, holes):
    """Returns the moves of the new card and the old, and the most of each part that's in use."""
    balls, sticks, _ = read_model(card, "label the balls:", start)
    used = Counter(ball for stick in sticks.elements() for ball in stick)
    most_sticks = in_use = sticks_at_start = sticks.total()
    steps = re.findall(STEP, card)
    assert [int(step[0]) for step in steps] == list(range(1, len(steps) + 1)), card
    for _, verb, a, b in steps:
        change = 1 if verb == "Add" else -1
        sticks[frozenset((a, b))] += change
        assert sticks[frozenset((a, b))] >= 0, card
        in_use += change
        most_sticks = max(most_sticks, in_use)
        for ball in a, b:
            used[ball] += change
            assert ball in balls and used[ball] <= holes[element(ball)], card

    final_balls, final_sticks, molecules = read_model(card, "You now have:", target)
    assert (balls, +sticks) == (final_balls, final_sticks), card
    assert most_sticks == max(sticks_at_start, sticks.total()), card
    check_order(card, molecules, sticks_at_start, most_sticks)
    check_heading(card, f"{start} -> {target}", balls, sticks_at_start, sticks.total())

    moves, saved, old = re.search(
        r"Moves: (\d+), (?:the same as the old card|which is (\d+) fewer than the old card's (\d+))\.",
        card).groups()
    assert int(moves) == len(steps), card
    assert saved is None or 0 < int(saved) == int(old) - int(moves), card
    assert card.endswith("It doesn't show how a real reaction goes.\n"), card
    return len(steps), int(old or moves), Counter(map(element, balls), sticks=most_sticks)


def follow_booklet(lessons, holes, *options):
    """The summary has to agree with what following each card took."""
    with open("kit.txt", "w") as file:
        print("holes:", ", ".join(f"{symbol} {n}" for symbol, n in holes.items()), file=file)
        for start, target in lessons:
            print(f"lesson Any: {start} -> {target}", file=file)

    warnings = "".join(warnings_for(*lesson, f"line {n}: ") for n, lesson in enumerate(lessons, 2))
    booklet = card_for(*options, "--booklet", "kit.txt", warnings=warnings)
    pages, summary = booklet.split("Lessons: ")
    cards = re.split(r"Lesson \d+: Any\n\n", pages)[1:]
    moves, old_moves, box = 0, 0, Counter()
    for card, (start, target) in zip(cards, lessons, strict=True):
        new, old, used = follow_card(card[:-1], start, target, HOLES | holes)
        moves, old_moves, box = moves + new, old_moves + old, box | used

    stopped = [str(n) for n, card in enumerate(cards, 1) if "stopped early" in card]
    parts = sorted(box, key=lambda part: (part != "C", part != "H", part))
    assert summary.splitlines() == [
        str(len(lessons)),
        f"Moves: {moves}, against {old_moves} on the old cards.",
        *(["Stopped early: " + ", ".join(stopped)] if stopped else []),
        "Smallest box: " + ", ".join(f"{box[part]} {part}" for part in parts),
    ], summary
