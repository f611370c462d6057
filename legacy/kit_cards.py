"""The kit maker's old module: checks the parts, and matches atoms by their immediate neighbors.

A model is a pair (elements, sticks). `elements` has one symbol for each atom, and `sticks` has a
pair of atom numbers for each stick, so a double bond is listed twice.
"""

from collections import Counter, defaultdict, deque


def check_parts(start_elements, target_elements):
    """Returns (element, number in start, number in target) for each element whose numbers differ."""
    have, need = Counter(start_elements), Counter(target_elements)
    return [(element, have[element], need[element])
            for element in sorted(have | need) if have[element] != need[element]]


def match_atoms(start, target):
    """Returns the target atom for each start atom. The parts must be the same.

    Each atom in turn takes the free atom of its element whose neighbors are most like its own.
    No choice is ever taken back, so an early one can cost moves later.
    """
    if check_parts(start[0], target[0]):
        raise ValueError("the two models have different parts")

    start, target = _Model(*start), _Model(*target)
    partners, taken = [], set()

    # Atoms with the same element and surroundings wait in one line, so only its head is compared.
    lines = defaultdict(lambda: defaultdict(deque))
    for atom, element in enumerate(target.elements):
        lines[element][frozenset(target.surroundings[atom].items())].append(atom)

    for atom, element in enumerate(start.elements):
        # The sticks to matched neighbors that each target atom would leave in place.
        kept = Counter()
        for neighbor, sticks in start.neighbors[atom].items():
            if neighbor < atom:
                for other, other_sticks in target.neighbors[partners[neighbor]].items():
                    kept[other] += min(sticks, other_sticks)

        candidates = {other for other in kept
                      if other not in taken and target.elements[other] == element}
        for line in lines[element].values():
            while line and line[0] in taken:
                line.popleft()
            if line:
                candidates.add(line[0])

        def likeness(other):
            ours, theirs = start.surroundings[atom], target.surroundings[other]
            return kept[other], -((ours - theirs) + (theirs - ours)).total(), -other

        partners.append(max(candidates, key=likeness))
        taken.add(partners[-1])

    return partners


class _Model:
    """Counts each atom's sticks: `neighbors` by the far atom, and `surroundings` by its element."""

    def __init__(self, elements, sticks):
        self.elements = elements
        self.neighbors = [Counter() for _ in elements]
        self.surroundings = [Counter() for _ in elements]
        for a, b in sticks:
            for near, far in (a, b), (b, a):
                self.neighbors[near][far] += 1
                self.surroundings[near][elements[far]] += 1
