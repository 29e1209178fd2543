#!/usr/bin/env python3
# A study of 8 prototypes gets 50 finishers in each order, on the built server. Its results and its
# verdicts' file have to come within a second, with the margins that t = 3.1268 gives. So does the
# list of the 10 closings on its way there, each with what the results then said.
import csv, json, random, statistics, time
from concurrent.futures import ThreadPoolExecutor
from built_server import admin, joined, running

SIDE, TESTERS, T = 8, 400, 3.1268


# Returns the tester's answers. A later letter is sharper, and comfort is all chance.
def take_part(number, study_id):
    tester, luck, answers = joined(f"tester{number}"), random.Random(number), []
    tester.send("sessions/join", study_id=study_id)
    for trial in tester.send("sessions/one", study_id=study_id)["trials"]:
        position, prototype = trial["position"], trial["prototype"]
        scores = dict(sharpness=prototype // 2 + luck.randint(1, 4), comfort=luck.randint(1, 7))
        feedback = scores | dict(comment="W" * 1000)
        tester.send("sessions/submit", study_id=study_id, position=position, feedback=feedback)
        answers.append(scores | dict(tester=number, position=position, prototype=prototype))
    return answers


def margin_of(answers, rating):
    def means_by(field):
        groups = {answer[field] for answer in answers}
        return {g: statistics.fmean(a[rating] for a in answers if a[field] == g) for g in groups}

    means = {field: means_by(field) for field in ["tester", "position", "prototype"]}
    overall = statistics.fmean(answer[rating] for answer in answers)
    leftovers = [a[rating] - sum(means[f][a[f]] for f in means) + 2 * overall for a in answers]
    noise = sum(left * left for left in leftovers) / ((TESTERS - 2) * (SIDE - 1))
    return T * (2 * noise / TESTERS) ** 0.5


def within_a_second(what, call):
    began = time.monotonic()
    status, body = call()
    seconds = time.monotonic() - began
    print(f"{what} took {seconds * 1000:.0f} ms.")
    assert status == 200 and seconds < 1
    return body.decode("utf-8-sig")


# Closes the study and reopens it. Returns what the results said while it was closed.
def close_for_a_moment(study_id):
    lead = admin()
    lead.send("studies/set_open", study_id=study_id, is_open=False)
    results = lead.send("results/of_study", study_id=study_id, scope="balanced")
    lead.send("studies/set_open", study_id=study_id, is_open=True)
    findings = [
        dict(measure=measure, headline=given["headline"], margin=given["margin"])
        for measure, given in results["head_to_head"]["by_measure"]
    ]
    return results["tester_count"], results["head_to_head"]["is_provisional"], dict(found=findings)


def main():
    lead = admin()
    prototypes = [dict(id=i, name=str(i) * 60) for i in range(SIDE)]
    plan = dict(title="Optics", prototypes=prototypes, goal=50, is_blind=False, is_listed=False)
    study_id = lead.send("studies/create", plan=plan)
    lead.send("studies/set_open", study_id=study_id, is_open=True)
    answers, said = [], []
    with ThreadPoolExecutor(8) as pool:
        for first in range(0, TESTERS, TESTERS // 10):
            batch = range(first, first + TESTERS // 10)
            answers += sum(pool.map(lambda number: take_part(number, study_id), batch), [])
            said.append(close_for_a_moment(study_id))

    lead = admin()  # The first connection has been idle for too long.
    results = within_a_second(
        "The results", lambda: lead.post("results/of_study", study_id=study_id, scope="balanced")
    )
    judged = dict(json.loads(results)["head_to_head"]["by_measure"])
    for rating in ["sharpness", "comfort"]:
        assert abs(judged[rating]["margin"] / margin_of(answers, rating) - 1) < 0.00005 / T

    report = within_a_second("The file", lambda: lead.get(f"/downloads/{study_id}/verdicts"))
    lines = list(csv.DictReader(report.splitlines()))
    assert len(lines) == 56
    assert all(line["testers"] == "400" and line["provisional"] == "false" for line in lines)

    closings = json.loads(
        within_a_second("The closings", lambda: lead.post("closings/of_study", study_id=study_id))
    )
    assert [(it["tester_count"], it["is_provisional"], it["outcome"]) for it in closings] == said[::-1]


with running():
    main()
