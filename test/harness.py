# What the scripts share. This has no #! line, so it isn't run as one of them.
import contextlib, http.client, json, os, pathlib, subprocess, tarfile, time, uuid

PORT = int(os.environ["PORT"])
PASSWORD = "a-long-password"


def post(path, arguments, cookie=""):
    headers = {"Content-Type": "application/json", "Idempotency-Key": str(uuid.uuid4()), "Cookie": cookie}
    with contextlib.closing(http.client.HTTPConnection("127.0.0.1", PORT, timeout=60)) as connection:
        connection.request("POST", "/_calls/" + path, json.dumps(arguments), headers)
        reply = connection.getresponse()
        return reply, reply.read()


class Client:
    def __init__(self, email):
        reply, body = post("account/sign_in", {"email": email, "password": PASSWORD})
        assert reply.status == 200, body
        self.cookie = reply.getheader("Set-Cookie").split(";")[0]

    def call(self, path, **arguments):
        reply, body = post(path, arguments, self.cookie)
        assert reply.status == 200, (path, reply.status, body)
        return json.loads(body)

    def refusal(self, path, **arguments):
        reply, body = post(path, arguments, self.cookie)
        assert 400 <= reply.status < 500, (path, reply.status)
        return json.loads(body)["message"]


# Each start with a new address adds an admin, which gives us two accounts without any mail.
@contextlib.contextmanager
def server(admin):
    settings = {**os.environ, "ADMIN_EMAIL": admin, "ADMIN_PASSWORD": PASSWORD}
    with open("server.log", "a") as log:
        process = subprocess.Popen([os.environ["PROGRAM"]], env=settings, stdout=log, stderr=log)
    try:
        for _ in range(600):
            with contextlib.suppress(ConnectionError):
                client = Client(admin)
                break
            time.sleep(0.1)
        yield client
    finally:
        process.terminate()
        process.wait()


# Has the server start on the data that an earlier build saved, which is in an archive beside this file.
def use_saved_data(archive):
    with tarfile.open(pathlib.Path(__file__).with_name(archive)) as saved:
        saved.extractall()
    os.environ.update(DATA="data", DATA_THERE="1")


def print_mail_to_log():
    os.environ.update(SMTP="log", MAIL_FROM="app@example.com", SITE_URL="https://app.example")


def server_log():
    return pathlib.Path("server.log").read_text()


def wait_for_mail(text):
    deadline = time.monotonic() + 60
    while text not in server_log():
        assert time.monotonic() < deadline, text
        time.sleep(0.1)
