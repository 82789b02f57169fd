#!/usr/bin/env python3
# Opens a card on the built server, in an office of 200 colleagues who each cover all four subjects.
# It fails if the list is wrong, or if the card's queries take a second.
import datetime, http.client, json, os, re, subprocess, sys, time, uuid

COLLEAGUES = 200
PORT = int(os.environ["PORT"])
PASSWORD = "a-long-password"


class Client:
    cookie = ""

    def call(self, path, **arguments):
        connection = http.client.HTTPConnection("127.0.0.1", PORT, timeout=60)
        connection.request("POST", f"/_calls/{path}", json.dumps(arguments), {
            "Content-Type": "application/json",
            "Idempotency-Key": str(uuid.uuid4()),
            "Cookie": self.cookie,
        })
        reply = connection.getresponse()
        body = reply.read()
        assert reply.status < 300, (path, reply.status, body)
        self.cookie = reply.getheader("Set-Cookie", self.cookie).split(";")[0]
        return json.loads(body) if body else None


def signed_in(email):
    client = Client()
    client.call("account/sign_in", email=email, password=PASSWORD)
    return client


def eventually(attempt):
    for _ in range(600):
        try:
            if result := attempt():
                return result
        except ConnectionError:
            pass
        time.sleep(0.1)
    sys.exit("gave up waiting")


def invitation_codes():
    with open("server.log") as log:
        codes = re.findall(r"/reset#([\w.-]+)", log.read())
    return codes if len(codes) == COLLEAGUES else None


def hire(admin):
    subject_ids = [admin.call("subjects/add", name=name) for name in "ABCD"]
    for number in range(COLLEAGUES):
        admin.call("people/invite", name=f"P{number:03}", email=f"p{number}@example.com", role="interviewer")
    for code in eventually(invitation_codes):
        Client().call("reset/set_password", code=code, password=PASSWORD)
    for person in admin.call("people/list"):
        for subject_id in subject_ids:
            admin.call("subjects/set_covers", id=subject_id, person_id=person["id"], can_cover=person["name"] != "Admin")
    return subject_ids


def open_card(admin, candidate_id):
    times = []
    for _ in range(3):  # The best counts, since other scripts run alongside.
        began = time.monotonic()
        admin.call("agendas/for_candidate", id=candidate_id)
        admin.call("history/for_candidate", id=candidate_id)
        admin.call("people/list")
        [cover] = admin.call("cover/for_candidate", id=candidate_id)
        times.append(time.monotonic() - began)
    print(f"{len(cover['help']['helpers'])} entries in {min(times) * 1000:.0f} ms")
    assert min(times) < 1
    return cover


# Returns the day's proposals, once it has some.
def staff_a_day(admin, subject_ids, name, days_ahead):
    date = str(datetime.date.today() + datetime.timedelta(days=days_ahead))
    details = {"name": name, "email": f"{name}@example.com", "position": "", "briefing": ""}
    candidate_id = admin.call("candidates/add", details=details)
    day_id = admin.call("days/add", candidate_id=candidate_id, start={"date": date, "hour": 10}, subject_ids=subject_ids)

    # Each answer takes one person and one hour off the list.
    for answered in range(4):
        help = open_card(admin, candidate_id)["help"]
        assert help["shortfall"] == 4 - answered
        assert len(help["helpers"]) == (COLLEAGUES - answered) * (4 - answered)
        first = help["helpers"][0]
        admin.call("cover/ask", day_id=day_id, person_id=first["person"]["id"], slot=first["slot"])
        signed_in(f"p{answered}@example.com").call("requests/answer", slot=first["slot"], is_free=True)
    [plan] = admin.call("agendas/for_candidate", id=candidate_id)
    assert plan["stage"] == "to_confirm"
    return plan["proposals"]


def check(admin, subject_ids):
    assert len(staff_a_day(admin, subject_ids, "Zoe", 7)) == 24
    admin.call("subjects/set_goes_last", id=subject_ids[0], goes_last=True)
    proposals = staff_a_day(admin, subject_ids, "Yuri", 8)
    assert [seats[-1]["subject"] for seats in proposals] == ["A"] * 6


def main():
    settings = {"ADMIN_EMAIL": "admin@example.com", "ADMIN_PASSWORD": PASSWORD, "SMTP": "log"}
    settings |= {"MAIL_FROM": "app@example.com", "SITE_URL": "https://app.example"}
    with open("server.log", "w") as log:
        server = subprocess.Popen([os.environ["PROGRAM"]], env=os.environ | settings, stdout=log, stderr=log)
    try:
        admin = eventually(lambda: signed_in("admin@example.com"))
        check(admin, hire(admin))
    finally:
        server.terminate()
        server.wait()


if __name__ == "__main__":
    main()
