#!/usr/bin/env python3
# Takes one account to all three limits on the built server, with parties of nine and the longest
# names and messages, and checks that the desk and the traveler can still open everything.
import sys
from concurrent.futures import ThreadPoolExecutor

sys.dont_write_bytecode = True
from harness import server


def name(letter, changed=""):
    return {"given": letter * 60, "family": changed + "ặ" * (60 - len(changed))}


# Each new name is a spelling fix, so it has to be compared with all of the others.
PARTY = [name(letter) for letter in "ḅḍễḥịḳḷṃṇ"]
NAMES = [{"passenger": i, "name": name(it["given"][0], "ỗỗ")} for i, it in enumerate(PARTY)]

# A control character takes six bytes in JSON, which is the most that any does.
WORDING = {"names": NAMES, "departs": "2999-01-01", "message": "\x01" * 1000}


def new_booking(airline, reference):
    return {"reference": reference, "airline_id": airline, "booked": PARTY, "wording": WORDING}


def fill(traveler, airline, reference, wordings, stays_open):
    id = traveler.call("bookings/add", details=new_booking(airline, reference))
    for revision in range(1, wordings):
        traveler.call("bookings/withdraw", id=id, revision=revision)
        traveler.call("bookings/ask_again", id=id, wording=WORDING)
    if not stays_open:
        traveler.call("bookings/withdraw", id=id, revision=wordings)
    return id


def main(closed_wordings=1):
    with server("ann@example.com") as ann, ThreadPoolExecutor(8) as pool:
        airline = ann.call("airlines/add", airline={"name": "Tern Air", "limit": 3})
        closed = list(pool.map(lambda i: fill(ann, airline, f"CLOSED{i}", closed_wordings, False), range(149)))
        ids = list(pool.map(lambda i: fill(ann, airline, f"LARGE{i}", 100, True), range(50)))

    with server("sue@example.com") as sue:
        assert "50" in ann.refusal("bookings/add", details=new_booking(airline, "EXTRA"))
        assert len(sue.call("desk/review", id=ids[0])["booking"]["history"]) == 199
        assert [row.get("last_work") for row in sue.call("queue/open")] == [None] * 50
        listed = [{"passenger": i, "name": it} for i, it in enumerate(PARTY)]
        for id in ids:
            sue.call("desk/confirm", id=id, found={"listed": listed, "added": [], "airline_id": airline})
        assert [row["stage"] for row in sue.call("queue/open")] == ["for_agent"] * 50

        # Notes have no limit, so this is just far more than a desk would write.
        for id in ids * 20:
            sue.call("notes/add", id=id, text="ặ" * 2000)
        for row in sue.call("queue/open"):
            assert row["last_work"]["at"] == sue.call("notes/list", id=row["id"])[-1]["at"]

        seen = sue.call("desk/review", id=ids[0])["basis"]
        sue.call("desk/decide", seen=seen, approved=list(range(8)), reply=WORDING["message"])
        assert "100" in ann.refusal("bookings/ask_again", id=ids[0], wording=WORDING)
        fill(ann, airline, "LAST1", 1, False)
        assert "200" in ann.refusal("bookings/add", details=new_booking(airline, "EXTRA"))
        mine = ann.call("bookings/mine")
        assert len(mine) == 200 and {it["id"] for it in mine if it.get("last_work")} == set(ids)
        assert len(ann.call("bookings/one", id=closed[0])["history"]) == 2 * closed_wordings

        assert sue.call("archive/list", query={"filter": "outcome:partly_approved"})["total"] == 1
        assert sue.call("archive/list", query={"search": "last1 nnn"})["total"] == 1


if __name__ == "__main__":
    main()
