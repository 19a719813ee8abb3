#!/usr/bin/env python3
# Takes one account to both limits on the built server, with the longest names and messages, and
# checks that the desk and the traveler can still open everything.
import contextlib, http.client, json, os, subprocess, time, uuid
from concurrent.futures import ThreadPoolExecutor

PORT = int(os.environ["PORT"])
PASSWORD = "a-long-password"


def post(path, arguments, cookie=""):
    headers = {"Content-Type": "application/json", "Idempotency-Key": str(uuid.uuid4()), "Cookie": cookie}
    with contextlib.closing(http.client.HTTPConnection("127.0.0.1", PORT, timeout=60)) as connection:
        connection.request("POST", "/_calls/" + path, json.dumps(arguments), headers)
        reply = connection.getresponse()
        return reply, reply.read()


class Client:
    def __init__(self, email):
        reply, body = post("account/sign_in", {"email": email, "password": PASSWORD})
        assert reply.status == 200, body
        self.cookie = reply.getheader("Set-Cookie").split(";")[0]

    def call(self, path, **arguments):
        reply, body = post(path, arguments, self.cookie)
        assert reply.status == 200, (path, reply.status, body)
        return json.loads(body)

    def refusal(self, path, **arguments):
        reply, body = post(path, arguments, self.cookie)
        assert 400 <= reply.status < 500, (path, reply.status)
        return json.loads(body)["message"]


# Each start with a new address adds an admin, which gives us two accounts without any mail.
@contextlib.contextmanager
def server(admin):
    settings = {**os.environ, "ADMIN_EMAIL": admin, "ADMIN_PASSWORD": PASSWORD}
    with open("server.log", "a") as log:
        process = subprocess.Popen([os.environ["PROGRAM"]], env=settings, stdout=log, stderr=log)
    try:
        for _ in range(600):
            with contextlib.suppress(ConnectionError):
                client = Client(admin)
                break
            time.sleep(0.1)
        yield client
    finally:
        process.terminate()
        process.wait()


def name(letter):
    return {"given": letter * 60, "family": letter * 60}


# A control character takes six bytes in JSON, which is the most that any does.
WORDING = {"names": [{"passenger": 0, "name": name("ễ")}], "departs": "2999-01-01", "message": "\x01" * 1000}


def new_booking(airline, reference):
    return {"reference": reference, "airline_id": airline, "booked": [name("ặ")], "wording": WORDING}


def fill(traveler, airline, number):
    id = traveler.call("bookings/add", details=new_booking(airline, f"LARGE{number}"))
    for revision in range(1, 100):
        traveler.call("bookings/withdraw", id=id, revision=revision)
        traveler.call("bookings/ask_again", id=id, wording=WORDING)
    return id


def main():
    with server("ann@example.com") as ann:
        airline = ann.call("airlines/add", airline={"name": "Tern Air", "limit": 3})
        with ThreadPoolExecutor(8) as pool:
            ids = list(pool.map(lambda number: fill(ann, airline, number), range(50)))

    with server("sue@example.com") as sue:
        assert "50" in ann.refusal("bookings/add", details=new_booking(airline, "EXTRA"))
        assert len(sue.call("queue/open")) == 50
        assert len(sue.call("desk/review", id=ids[0])["booking"]["history"]) == 199
        assert len(ann.call("bookings/mine")) == 50

        sue.call("desk/confirm", id=ids[0], found={"listed": [{"passenger": 0, "name": name("ặ")}], "airline_id": airline})
        sue.call("desk/decide", seen=sue.call("desk/review", id=ids[0])["basis"], approved=[0], reply="")
        assert "100" in ann.refusal("bookings/ask_again", id=ids[0], wording=WORDING)


if __name__ == "__main__":
    main()
