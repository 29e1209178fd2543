#!/usr/bin/env python3
# One account repeats a withdrawal 20,000 times against the built server, as fast as it can.
# Meanwhile 30 testers at the same address answer a study of 8 prototypes, one form every 5 seconds,
# and its lead reads the progress. It takes about 45 seconds.
import collections, time
from concurrent.futures import ThreadPoolExecutor
from built_server import admin, joined, running

CALLS_PER_SECOND, BURST = 10, 50  # as README.md gives them


def take_part(tester, study_id):
    tester.send("sessions/join", study_id=study_id)
    for position in range(8):
        feedback = dict(sharpness=4, comfort=4, comment="")
        tester.send("sessions/submit", study_id=study_id, position=position, feedback=feedback)
        tester.send("sessions/one", study_id=study_id)
        time.sleep(5 if position < 7 else 0)


def flood(mallory, study_id):
    mallory.send("sessions/join", study_id=study_id)
    began = time.monotonic()
    withdrawal = dict(study_id=study_id, password="a-password")
    replies = (mallory.post("sessions/withdraw", **withdrawal) for _ in range(20_000))
    return collections.Counter(status for status, _ in replies), time.monotonic() - began


def main():
    lead = admin()
    prototypes = [dict(id=i, name=f"Lens {i}") for i in range(8)]
    plan = dict(title="Optics", prototypes=prototypes, is_blind=False, is_listed=False)
    study_id = lead.send("studies/create", plan=plan)
    lead.send("studies/set_open", study_id=study_id, is_open=True)
    mallory, testers = joined("mallory"), [joined(f"tester{i}") for i in range(30)]

    with ThreadPoolExecutor(31) as pool:
        flooding = pool.submit(flood, mallory, study_id)
        sessions = [pool.submit(take_part, tester, study_id) for tester in testers]
        while not all(session.done() for session in sessions):
            lead.send("progress/of_study", study_id=study_id)
            time.sleep(0.5)

    for session in sessions:
        session.result()
    statuses, seconds = flooding.result()
    print(f"The flood took {seconds:.1f} s, and got {dict(statuses)}.")
    assert set(statuses) == {200, 429} and statuses[200] <= BURST + CALLS_PER_SECOND * (seconds + 1)
    orders = lead.send("progress/of_study", study_id=study_id)["orders"]
    assert sum(order["finished"] for order in orders) == 30


with running():
    main()
