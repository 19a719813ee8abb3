#!/usr/bin/env python3
# Starts the built server on data that the last build with unordered mail saved, which didn't mark
# a supervisor's refusal either. Sue declined both of Ann's bookings there, and Ann asked again.
# Sue then approved TWICE. None of the three mails could be sent.
import os, pathlib, re, sys, tarfile

sys.dont_write_bytecode = True
from before_parties import wait_for_mail
from largest import Client, server


def main():
    with tarfile.open(pathlib.Path(__file__).with_suffix(".tar.gz")) as saved:
        saved.extractall()
    os.environ.update(DATA="data", DATA_THERE="1", SMTP="log", MAIL_FROM="app@example.com", SITE_URL="https://app.example")

    with server("sue@example.com"):
        wait_for_mail("declined your request for booking REFUSED")
        wait_for_mail("approved your request for booking TWICE")

        al = Client("al@example.com")
        [row] = al.call("queue/open")
        assert (row["reference"], row["stage"]) == ("REFUSED", "for_agent")
        al.call("desk/decide", seen=al.call("desk/review", id=row["id"])["basis"], approved=[0], reply="")
        wait_for_mail("approved your request for booking REFUSED")

    sent = re.findall(r"We've (\w+) your request for booking (\w+)", pathlib.Path("server.log").read_text())
    assert [outcome for outcome, reference in sent if reference == "REFUSED"] == ["declined", "approved"]
    assert [outcome for outcome, reference in sent if reference == "TWICE"] == ["approved"]


if __name__ == "__main__":
    main()
