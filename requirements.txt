# files: legacy/kit_cards.py
