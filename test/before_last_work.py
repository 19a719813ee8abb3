#!/usr/bin/env python3
# Starts the built server on data that the last build without "Last worked on" saved. Ann has three
# bookings there. Al confirmed two, and Sue then approved one of those and wrote a note on the other.
import sys

sys.dont_write_bytecode = True
from harness import Client, server, use_saved_data

APPROVAL = {"by": "Sue", "at": "2027-01-08T18:22:35.299Z"}
CONFIRMATION = {"by": "Al", "at": "2027-01-08T18:21:34.296Z"}
NOTE = {"by": "Sue", "at": "2027-01-08T18:22:36.302Z"}


def last_works(rows):
    return {row["reference"]: row.get("last_work") for row in rows}


def main():
    use_saved_data("before_last_work.tar.gz")

    for _start in range(2):
        with server("admin@example.com"):
            ann, al = Client("ann@example.com"), Client("al@example.com")
            mine = ann.call("bookings/mine")
            assert last_works(mine) == {"APPROVED": APPROVAL, "NOTED": CONFIRMATION, "UNTOUCHED": None}
            assert last_works(ann.call("bookings/one", id=it["id"]) for it in mine) == last_works(mine)
            on_desk = {it["reference"]: al.call("desk/review", id=it["id"]).get("last_work") for it in mine}
            assert on_desk == {"APPROVED": APPROVAL, "NOTED": NOTE, "UNTOUCHED": None}
            assert last_works(al.call("queue/open")) == {"NOTED": NOTE, "UNTOUCHED": None}


if __name__ == "__main__":
    main()
