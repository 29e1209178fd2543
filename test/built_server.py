# What the scripts share: starting the built server, and calling it as the page does.
import contextlib, http.client, json, os, pathlib, re, subprocess, time, uuid

PORT = int(os.environ["PORT"])


class Client:
    def __init__(self):
        self.cookie = ""
        self.connection = http.client.HTTPConnection("127.0.0.1", PORT, timeout=30)

    def post(self, export, **arguments):
        headers = {
            "content-type": "application/json",
            "cookie": self.cookie,
            "idempotency-key": str(uuid.uuid4()),
            "origin": f"http://127.0.0.1:{PORT}",
        }
        self.connection.request("POST", f"/_calls/{export}", json.dumps(arguments), headers)
        reply = self.connection.getresponse()
        self.cookie = reply.getheader("set-cookie", self.cookie).split(";")[0]
        return reply.status, reply.read()

    def get(self, path):
        self.connection.request("GET", path, headers={"cookie": self.cookie})
        reply = self.connection.getresponse()
        return reply.status, reply.read()

    def send(self, export, **arguments):
        status, body = self.post(export, **arguments)
        assert status == 200, f"{export} got {status}: {body}"
        return json.loads(body or "null")


def wait_for(find):
    for _ in range(600):
        if found := find():
            return found
        time.sleep(0.05)
    raise TimeoutError(pathlib.Path("server.log").read_text()[-2000:])


def logged(pattern):
    return re.search(pattern, pathlib.Path("server.log").read_text())


def joined(name):
    client = Client()
    details = dict(name=name, email=f"{name}@example.com", password="a-password")
    client.send("account/join", **details, code=None)
    # Other requests may be logged between the mail's lines.
    code = wait_for(lambda: logged(rf'to "{name}@example.com"[\s\S]*?mail: +(\S+)\n'))[1]
    client.send("account/join", **details, code=code)
    return client


def admin():
    client = Client()
    client.send("account/sign_in", email="admin@example.com", password="a-password")
    return client


@contextlib.contextmanager
def running():
    settings = dict(ADMIN_EMAIL="admin@example.com", ADMIN_PASSWORD="a-password", SMTP="log", DATA="data")
    with open("server.log", "w") as log:
        server = subprocess.Popen([os.environ["PROGRAM"]], env=os.environ | settings, stdout=log, stderr=log)
    try:
        wait_for(lambda: logged("listening"))
        yield
    finally:
        server.terminate()
        server.wait()
