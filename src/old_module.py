"""The Python side of old_module.stet."""

import kit_cards
from stet import Mismatch


def check_parts(start, target):
    return [Mismatch(*mismatch) for mismatch in kit_cards.check_parts(start, target)]


def match_atoms(start, target):
    return kit_cards.match_atoms((start.elements, start.sticks), (target.elements, target.sticks))
