#!/usr/bin/env python3
# test/largest.py, with 100 wordings on the closed bookings too. Run it in an empty folder, with
# the built server's path in PROGRAM and a free port in PORT.
import pathlib, sys

sys.dont_write_bytecode = True
sys.path.insert(0, str(pathlib.Path(__file__).resolve().parent.parent / "test"))
import largest

largest.main(closed_wordings=100)
