#!/usr/bin/env python3
# One account repeats a withdrawal 20,000 times against the built server, as fast as it can.
# Meanwhile 30 testers at the same address answer a study of 8 prototypes, one form every 5 seconds,
# and its lead reads the progress. It takes about 45 seconds.
import collections, http.client, json, os, pathlib, re, subprocess, time, uuid
from concurrent.futures import ThreadPoolExecutor

PORT = int(os.environ["PORT"])
CALLS_PER_SECOND, BURST = 10, 50  # as README.md gives them


class Client:
    def __init__(self):
        self.cookie = ""
        self.connection = http.client.HTTPConnection("127.0.0.1", PORT, timeout=30)

    def post(self, export, **arguments):
        headers = {
            "content-type": "application/json",
            "cookie": self.cookie,
            "idempotency-key": str(uuid.uuid4()),
            "origin": f"http://127.0.0.1:{PORT}",
        }
        self.connection.request("POST", f"/_calls/{export}", json.dumps(arguments), headers)
        reply = self.connection.getresponse()
        self.cookie = reply.getheader("set-cookie", self.cookie).split(";")[0]
        return reply.status, reply.read()

    def send(self, export, **arguments):
        status, body = self.post(export, **arguments)
        assert status == 200, f"{export} got {status}: {body}"
        return json.loads(body or "null")


def wait_for(find):
    for _ in range(600):
        if found := find():
            return found
        time.sleep(0.05)
    raise TimeoutError(pathlib.Path("server.log").read_text()[-2000:])


def logged(pattern):
    return re.search(pattern, pathlib.Path("server.log").read_text())


def joined(name):
    client = Client()
    details = dict(name=name, email=f"{name}@example.com", password="a-password")
    client.send("account/join", **details, code=None)
    code = wait_for(lambda: logged(rf'to "{name}@example.com".*\n.*mail: +(\S+)\n'))[1]
    client.send("account/join", **details, code=code)
    return client


def take_part(tester, study_id):
    tester.send("sessions/join", study_id=study_id)
    for position in range(8):
        feedback = dict(sharpness=4, comfort=4, comment="")
        tester.send("sessions/submit", study_id=study_id, position=position, feedback=feedback)
        tester.send("sessions/one", study_id=study_id)
        time.sleep(5 if position < 7 else 0)


def flood(mallory, study_id):
    mallory.send("sessions/join", study_id=study_id)
    began = time.monotonic()
    replies = (mallory.post("sessions/withdraw", study_id=study_id) for _ in range(20_000))
    return collections.Counter(status for status, _ in replies), time.monotonic() - began


def main():
    wait_for(lambda: logged("listening"))
    lead = Client()
    lead.send("account/sign_in", email="admin@example.com", password="a-password")
    prototypes = [dict(id=i, name=f"Lens {i}") for i in range(8)]
    plan = dict(title="Optics", prototypes=prototypes, is_blind=False, is_listed=False)
    study_id = lead.send("studies/create", plan=plan)
    lead.send("studies/set_open", study_id=study_id, is_open=True)
    mallory, testers = joined("mallory"), [joined(f"tester{i}") for i in range(30)]

    with ThreadPoolExecutor(31) as pool:
        flooding = pool.submit(flood, mallory, study_id)
        sessions = [pool.submit(take_part, tester, study_id) for tester in testers]
        while not all(session.done() for session in sessions):
            lead.send("progress/of_study", study_id=study_id)
            time.sleep(0.5)

    for session in sessions:
        session.result()
    statuses, seconds = flooding.result()
    print(f"The flood took {seconds:.1f} s, and got {dict(statuses)}.")
    assert set(statuses) == {200, 429} and statuses[200] <= BURST + CALLS_PER_SECOND * (seconds + 1)
    orders = lead.send("progress/of_study", study_id=study_id)["orders"]
    assert sum(order["finished"] for order in orders) == 30


settings = dict(ADMIN_EMAIL="admin@example.com", ADMIN_PASSWORD="a-password", SMTP="log", DATA="data")
with open("server.log", "w") as log:
    server = subprocess.Popen([os.environ["PROGRAM"]], env=os.environ | settings, stdout=log, stderr=log)
try:
    main()
finally:
    server.terminate()
    server.wait()
