#!/usr/bin/env python3
"""Tries every mix of names, amounts and past on a very busy card. No download may take long."""
import sys

sys.dont_write_bytecode = True
from support.card_shapes import try_shapes

if __name__ == "__main__":
    try_shapes(vanishes=False)
