#!/usr/bin/env python3
# Runs the built server at its largest sizes: a full diary, a full line and the longest message.
import datetime, os, resource, socket, subprocess, time

MAX_BOOKINGS, MAX_WAITING, MAX_LINE = 10_000, 1_000, 4_096
NAMES = [f"desk{i}" for i in range(8)]
PORT = int(os.environ["PORT"])


class Client:
    def __init__(self, first_line):
        self.socket = socket.create_connection(("127.0.0.1", PORT), timeout=60)
        self.lines = self.socket.makefile()
        assert self.hear() == ["HELLO"]
        self.send(first_line)

    def send(self, line):
        self.socket.sendall(f"{line}\n".encode())

    def hear(self):
        return self.lines.readline().split(" -- ")[0].split()

    # Skips the updates that a holder gets each minute.
    def hear_news(self):
        while (words := self.hear())[0] in ("HOLDING", "CLOSED"):
            pass
        return words

    def close(self):
        self.lines.close()
        self.socket.close()


def start(data="data", files=None):
    server = subprocess.Popen(
        [os.environ["PROGRAM"], "--listen", f"127.0.0.1:{PORT}", "--plan", "plan",
         "--windows-per-hour", "1000000", "--data", data],
        env={**os.environ, "TZ": "UTC", "TOKENS": ",".join(f"{n}:{n:x>20}" for n in NAMES)},
        preexec_fn=files and (lambda: resource.setrlimit(resource.RLIMIT_NOFILE, (files, files))),
        stdout=subprocess.PIPE)
    assert server.stdout.readline().startswith(b"listening")
    return server


def take_windows(count):
    callers = [Client("CALL\nLATER") for _ in range(count)]
    replies = [caller.hear_news() for caller in callers]
    for caller in callers:
        caller.close()
    return replies


# Once no more new callers are let in, a receptionist and some returners still are.
def check_room_is_kept(codes):
    clients = []
    while (caller := Client("CALL")).hear()[0] == "HOLDING":
        clients.append(caller)
    holder_count = len(clients)
    for code in codes:
        clients.append(Client(f"RETURN {code}"))
        assert clients[-1].hear() == ["EARLY"]
    assert Client(f"STAFF {NAMES[0]:x>20}").hear() == ["WELCOME", NAMES[0]]
    return holder_count


def report(what):
    global since
    print(f"{what}: {time.monotonic() - since:.1f} s", flush=True)
    since = time.monotonic()


hard_limit = resource.getrlimit(resource.RLIMIT_NOFILE)[1]
resource.setrlimit(resource.RLIMIT_NOFILE, (min(hard_limit, 8_192), hard_limit))
with open("plan", "w") as plan:
    plan.write(f"mon-sun 00:00-24:00 {' '.join(NAMES)}\n")

since = time.monotonic()
server = start()
try:
    windows = [reply for _ in range(MAX_BOOKINGS // 50) for reply in take_windows(50)]
    assert all(reply[0] == "WINDOW" for reply in windows)
    assert len({code for _, code, _, _ in windows}) == MAX_BOOKINGS
    openings = sorted(opens for _, _, opens, _ in windows)
    assert all(a != b for a, b in zip(openings, openings[len(NAMES):])), "over capacity"
    assert take_windows(1) == [["ERR", "no_window"]]
    report("filled the diary")

    server.kill()
    server.wait()
    server = start()
    holders = []
    for position in range(1, MAX_WAITING + 1):
        holders.append(Client("CALL"))
        assert holders[-1].hear()[:2] == ["HOLDING", str(position)]
    assert Client("CALL").hear() == ["ERR", "full"]
    report("restarted, and filled the line")

    returner = Client(f"RETURN {windows[-1][1]}")
    assert returner.hear() == ["EARLY"]
    day = datetime.datetime.now(datetime.timezone.utc).date() + datetime.timedelta(14)
    for hour in range(23):
        returner.send(f"LATER {day} {hour:02}:00-{hour:02}:10")
        assert returner.hear_news()[:3] == ["WINDOW", windows[-1][1], f"{day}T{hour:02}:00+00:00"]
    returner.send(f"LATER {day} 23:00-23:09")
    assert returner.hear_news() == ["ERR", "not_free", f"{day}T23:00+00:00"]
    returner.send("LATER ".ljust(MAX_LINE, "9"))
    assert returner.hear_news() == ["ERR", "bad_time"]
    cancelers = [Client(f"CANCEL {code}") for _, code, _, _ in windows[:100]]
    for canceler in cancelers:
        assert canceler.hear() == ["BYE", "canceled"]
        canceler.close()
    report("traded and canceled, with both full")

    for position, caller in enumerate(holders[1::2], 1):
        caller.send("URGENT\nURGENT now")  # The refusal marks the end of any earlier updates.
        statuses = []
        while (words := caller.hear())[0] == "HOLDING":
            statuses.append(words)
        assert statuses[-1][1] == str(position) and words == ["ERR", "bad_command"]
    holders[1].send("LATER")
    assert holders[1].hear_news()[0] == "WINDOW"
    report("moved up half of the line")

    desk = Client(f"STAFF {NAMES[0]:x>20}")
    assert desk.hear() == ["WELCOME", NAMES[0]]
    message = "x" * (MAX_LINE - len("SAY "))
    for caller in holders[1::2] + holders[::2] + [returner]:
        desk.send(f"NEXT\nSAY {message}\nEND")
        assert [desk.hear()[0] for _ in range(3)] == ["CALLER", "OK", "ENDED"]
        assert caller.hear_news() == ["CONNECTED", NAMES[0]]
        assert [caller.hear(), caller.hear()] == [["SAID", message], ["BYE", "done"]]
        caller.close()
    report("answered everyone in order")

    server.terminate()
    assert server.wait(10) == 0

    for files in [256, 1_024, 1_400, 2_048]:
        server = start(f"data-{files}", files)
        holder_count = check_room_is_kept([code for _, code, _, _ in take_windows(files // 16)])
        assert holder_count >= files // 4
        server.kill()
        server.wait()
    report("kept room on small machines")
finally:
    server.kill()
