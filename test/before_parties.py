#!/usr/bin/env python3
# Starts the built server on data that the last build before parties saved. Ann has four bookings
# there, which Sue handled under a limit of 3. Sue then lowered it to 2, and no mail could be sent.
import sys

sys.dont_write_bytecode = True
from harness import Client, print_mail_to_log, server, use_saved_data, wait_for_mail


def name(text):
    given, family = text.split("/")
    return {"given": given, "family": family}


def only(text):
    return [{"passenger": 0, "name": name(text)}]


def wording(text, message=""):
    return {"names": only(text), "departs": "2999-01-01", "message": message}


def confirmation(text):
    return {"party": only(text), "added": [], "removed": []}


def requested(booked, wanted, *measure):
    measured = {"measure": dict(zip(["label", "edits", "limit"], measure))} if measure else {}
    return [{"passenger": 0, "booked": name(booked), "wanted": name(wanted), **measured}]


def closed(outcome, names, approved, reply):
    return {"closed": {"outcome": outcome, "names": names, "approved": approved, "reply": reply}}


def party(**names):
    return [{"id": 0, **{field: name(text) for field, text in names.items()}}]


HISTORIES = {
    "CORRECTED": [
        {"asked": wording("John/Smith", "Please.")},
        {"confirmed": confirmation("Jhon/Smyth")},
        closed("approved", requested("Jhon/Smyth", "John/Smith", "spelling", 2, 3), [0], "Done."),
        {"asked": wording("Joan/Smithe")},
    ],
    "HANDED": [
        {"asked": wording("Marie/Rossi", "Please.")},
        {"reworded": wording("Maria/Rossi")},
        {"confirmed": confirmation("Mario/Rossi")},
        "referred",
    ],
    "DECLINED": [
        {"asked": wording("Chen/Wei", "Please.")},
        {"confirmed": confirmation("Wei/Chan")},
        "unconfirmed",
        {"confirmed_with_airline": [confirmation("Wei/Chen"), {"from": "Tern Air", "to": "Auk Airways"}]},
        closed("declined", requested("Wei/Chen", "Chen/Wei", "swapped_order", 0, 1), [], "No."),
    ],
    "UNCONFIRMED": [
        {"asked": wording("Eve/Ek", "Please.")},
        closed("withdrawn", requested("Eva/Ek", "Eve/Ek"), [], ""),
        {"asked": wording("Ewa/Ek")},
    ],
}


def check_what_was_saved(sue, bookings):
    assert {key: [entry["action"] for entry in it["history"]] for key, it in bookings.items()} == HISTORIES
    corrected, handed = bookings["CORRECTED"], bookings["HANDED"]
    assert corrected["party"] == party(stated="Jhon/Smith", booked="Jhon/Smyth", corrected="John/Smith")
    assert corrected["request"]["names"] == requested("Jhon/Smyth", "Joan/Smithe", "larger", 4, 2)
    assert corrected["revision"] == 2
    assert handed["request"]["names"] == requested("Mario/Rossi", "Maria/Rossi", "spelling", 1, 2)
    assert handed["request"]["stage"] == "for_supervisor"
    notes = [note["text"] for note in sue.call("notes/list", id=handed["id"])]
    assert notes == ["His sister?", "The birth dates differ."]
    assert bookings["UNCONFIRMED"]["party"] == party(stated="Eva/Ek", booked="Eva/Ek")
    assert bookings["UNCONFIRMED"]["request"]["stage"] == "to_confirm"


def check_that_it_can_be_used(sue, bookings):
    def seen(reference):
        return sue.call("desk/review", id=bookings[reference]["id"])["basis"]

    def with_mia(reference, booked):
        found = {"listed": only(booked), "added": [name("Mia/Ek")], "airline_id": bookings[reference]["airline_id"]}
        return {"id": bookings[reference]["id"], "found": found}

    assert "locked" in sue.refusal("desk/undo_confirmation", seen=seen("CORRECTED"))
    assert "already been confirmed" in sue.refusal("desk/confirm", **with_mia("CORRECTED", "Jhon/Smyth"))
    sue.call("desk/confirm", **with_mia("UNCONFIRMED", "Eva/Ek"))
    for reference in ["CORRECTED", "HANDED", "UNCONFIRMED"]:
        sue.call("desk/decide", seen=seen(reference), approved=[0], reply="")


def main():
    use_saved_data("before_parties.tar.gz")
    print_mail_to_log()

    with server("sue@example.com") as sue:
        ann = Client("ann@example.com")
        bookings = {it["reference"]: ann.call("bookings/one", id=it["id"]) for it in ann.call("bookings/mine")}
        check_what_was_saved(sue, bookings)
        wait_for_mail("approved your request for booking CORRECTED")
        wait_for_mail("declined your request for booking DECLINED")
        check_that_it_can_be_used(sue, bookings)

    # The store now has rows of both kinds.
    with server("ann@example.com") as ann:
        assert [len(it["party"]) for it in ann.call("bookings/mine")] == [2, 1, 1, 1]


if __name__ == "__main__":
    main()
