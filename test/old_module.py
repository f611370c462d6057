#!/usr/bin/env python3
"""Tests the old Python module by itself."""

import sys
import unittest
from pathlib import Path

sys.dont_write_bytecode = True
sys.path.insert(0, str(Path(__file__).resolve().parent.parent / "legacy"))

from kit_cards import check_parts, match_atoms


class CheckParts(unittest.TestCase):
    def test_order_does_not_matter(self):
        self.assertEqual(check_parts(["H", "O", "H"], ["O", "H", "H"]), [])

    def test_reports_each_element_that_differs(self):
        self.assertEqual(check_parts(["O", "H", "H", "C"], ["H", "N", "C"]),
                         [("H", 2, 1), ("N", 0, 1), ("O", 1, 0)])


class MatchAtoms(unittest.TestCase):
    def test_an_atom_goes_where_its_neighbors_are_alike(self):
        start = (["C", "C", "O"], [(0, 1), (1, 2)])
        target = (["O", "C", "C"], [(0, 1), (1, 2)])
        self.assertEqual(match_atoms(start, target), [2, 1, 0])

    def test_an_atom_follows_its_matched_neighbor(self):
        start = (["O", "O", "H", "H"], [(0, 2), (1, 3)])
        target = (["O", "O", "H", "H"], [(0, 3), (1, 2)])
        self.assertEqual(match_atoms(start, target), [0, 1, 3, 2])

    def test_it_cannot_see_past_the_immediate_neighbors(self):
        # Both are the chain C-C-C-C-O, but the two middle carbons look alike, and are mixed up.
        start = (["C", "C", "C", "C", "O"], [(1, 0), (0, 2), (2, 3), (3, 4)])
        target = (["O", "C", "C", "C", "C"], [(0, 1), (1, 2), (2, 3), (3, 4)])
        self.assertEqual(match_atoms(start, target), [2, 1, 3, 4, 0])

    def test_different_parts_are_refused(self):
        with self.assertRaises(ValueError):
            match_atoms((["H"], []), (["O"], []))


unittest.main()
