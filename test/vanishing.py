#!/usr/bin/env python3
"""Tries the cards of shapes.py with purchases that vanish before they post, and so need links."""
import sys

sys.dont_write_bytecode = True
from support.card_shapes import try_shapes

if __name__ == "__main__":
    try_shapes(vanishes=True)
