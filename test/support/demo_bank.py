"""Serves the stand-in bank of demo/ on the script's port."""
import os
import sys
from pathlib import Path

sys.path.insert(0, str(Path(__file__).resolve().parents[2] / "demo"))
import bank


def start(activity, page_size):
    bank.start(int(os.environ["PORT"]), activity, page_size)
