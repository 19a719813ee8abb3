#!/usr/bin/env python3
# Starts the built server on data that the last build with unordered mail saved, which didn't mark
# a supervisor's refusal either. Sue declined both of Ann's bookings there, and Ann asked again.
# Sue then approved TWICE. None of the three mails could be sent.
import re, sys

sys.dont_write_bytecode = True
from harness import Client, print_mail_to_log, server, server_log, use_saved_data, wait_for_mail


def main():
    use_saved_data("before_mail_order.tar.gz")
    print_mail_to_log()

    with server("sue@example.com"):
        wait_for_mail("declined your request for booking REFUSED")
        wait_for_mail("approved your request for booking TWICE")

        al = Client("al@example.com")
        [row] = al.call("queue/open")
        assert (row["reference"], row["stage"]) == ("REFUSED", "for_agent")
        al.call("desk/decide", seen=al.call("desk/review", id=row["id"])["basis"], approved=[0], reply="")
        wait_for_mail("approved your request for booking REFUSED")

    sent = re.findall(r"We've (\w+) your request for booking (\w+)", server_log())
    assert [outcome for outcome, reference in sent if reference == "REFUSED"] == ["declined", "approved"]
    assert [outcome for outcome, reference in sent if reference == "TWICE"] == ["approved"]


if __name__ == "__main__":
    main()
