#!/usr/bin/env python3
"""Follows the cards for sides that have the most balls that a side may."""

import sys

sys.dont_write_bytecode = True

from pupil import follow

# Spares add no moves.
assert follow("4166 glucose + 8 hydrogen",
              "8 hydrogen + 2082 sucrose + 2082 water + 2 glucose") == (2082 * 8, False)

# The second of these has the greatest effort too.
assert follow("20000 hydrogen + 20000 water", "20000 water + 20000 hydrogen") == (0, True)
assert follow("99999 [C] + [C]", "50000 [C][C]", "--effort", "1000000000") == (50000, False)
