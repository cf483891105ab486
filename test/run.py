#!/usr/bin/env python3
"""Checks the built broker for what a simulation can't show: real sockets, signals and sizes.

The test runner starts this in an empty folder, with PROGRAM and PORT set.
"""
import contextlib
import glob
import itertools
import os
import resource
import socket
import ssl
import subprocess
import threading
import time

PROGRAM = os.environ["PROGRAM"]
PORT = int(os.environ["PORT"])
BACKLOG = int(os.environ.get("BACKLOG", 1000))
LONGEST_TEXT = "t" * 4000
LONGEST_WORDS = {f"{number:s>64}": f"{number:w>100}" for number in range(200)}
LONGEST_SENTENCE = " ".join(LONGEST_WORDS.keys())
LONGEST_IN_WORDS = " ".join(LONGEST_WORDS.values())
COUSINS = [f"cousin{number}" for number in range(20)]


def token(name):
    return f"token-of-{name}-0123456789"


@contextlib.contextmanager
def broker(*flags, max_files=None):
    def limit_files():
        if max_files:
            resource.setrlimit(resource.RLIMIT_NOFILE, (max_files, max_files))

    command = [PROGRAM, "--listen", f"127.0.0.1:{PORT}", "--family", "family.txt", *flags]
    process = subprocess.Popen(command, stdout=subprocess.PIPE, text=True, preexec_fn=limit_files)
    try:
        assert process.stdout.readline().startswith("listening on")
        yield process
    finally:
        process.kill()
        process.wait()


def connect():
    return socket.create_connection(("127.0.0.1", PORT), timeout=60)


class Device:
    def __init__(self, name, view="words", position=0, tls=None):
        self.socket = tls.wrap_socket(connect(), server_hostname="localhost") if tls else connect()
        self.reader = self.socket.makefile(encoding="utf-8")
        self.messages = []  # Each is (kind, id, content), or ("lost", position).
        self.quotes = {}  # The quote that came straight before each answer, by the answer's id.
        self.words = []  # Each is a `word` line.
        self.waiting = None  # The latest `waiting` line.
        self.socket.sendall(f"hello {token(name)} {view} {position}\n".encode())
        self.read_until("ready")

    def read_until(self, first_word):
        while True:
            words = self.reader.readline().rstrip("\n").split(" ", 7)
            if words[0] == "quote":
                quote = " ".join(words)
                words = self.reader.readline().rstrip("\n").split(" ", 7)
                assert words[0] in ("message", "urgent", "unfinished"), words
                self.quotes[int(words[2])] = quote
            assert words[0] not in ("", "error"), words
            if words[0] in ("message", "urgent", "unfinished"):
                self.messages.append((words[0], int(words[2]), words[7]))
            elif words[0] == "lost":
                self.messages.append(("lost", int(words[1])))
            elif words[0] == "word":
                self.words.append(" ".join(words))
            elif words[0] == "waiting":
                self.waiting = " ".join(words)
            if words[0] == first_word:
                return

    def run(self, *commands):
        # Writes from a thread, since the broker stops reading from a device that doesn't read.
        lines = "".join(f"{command}\n" for command in (*commands, "ping")).encode()
        writer = threading.Thread(target=self.socket.sendall, args=(lines,), daemon=True)
        writer.start()
        for _ in range(len(commands) + 1):
            self.read_until("ok")
        writer.join()


def a_long_backlog_survives_a_kill():
    with broker("--data", "backlog"):
        mia, mum = Device("mia"), Device("mum")
        mia.run("claim", "draft me want")
        mum.run(*[f"say {LONGEST_TEXT}"] * BACKLOG, "urgent Come here")
        mia.read_until("urgent")
        assert mia.messages == [("urgent", BACKLOG + 1, "Come here")]

    with broker("--data", "backlog") as process:
        mia = Device("mia", position=1)
        assert mia.messages == []
        mia.run("pass", *["next"] * (BACKLOG - 1), "pace 1")
        mia.run(f"seen {BACKLOG}")
        mia.read_until("message")
        assert mia.messages == [("message", id, LONGEST_TEXT) for id in range(1, BACKLOG + 1)]
        assert len(Device("mum").messages) == BACKLOG + 1

        process.terminate()
        assert process.wait(10) == 0


def a_child_with_a_pace_is_not_flooded_on_return():
    with broker("--data", "away"):
        mia = Device("mia")
        mia.run("pace 1")
        mia.socket.shutdown(socket.SHUT_RDWR)
        Device("mum").run(*[f"say {LONGEST_TEXT}"] * BACKLOG, "urgent Taxi")

        mia = Device("mia")
        assert mia.messages == [("urgent", BACKLOG + 1, "Taxi")]
        for position in (1, 2):
            seen_at = time.monotonic()
            mia.run(f"seen {position}")
            mia.read_until("message")
            assert time.monotonic() - seen_at >= 1
            assert mia.messages[position:] == [("message", position, LONGEST_TEXT)]


def mia_with_the_longest_words():
    mia = Device("mia", "symbols")
    mia.run(*[f"word {symbol} {word}" for symbol, word in LONGEST_WORDS.items()])
    return mia


def the_longest_sentences_reach_many_devices():
    with broker("--data", "sentences"):
        mia = mia_with_the_longest_words()
        listeners = [Device(name) for name in COUSINS for _ in range(5)]
        mia.run(f"draft {LONGEST_SENTENCE}", f"urgent {LONGEST_SENTENCE}")
        for device in listeners:
            device.read_until("urgent")
            assert device.messages == [("urgent", 1, LONGEST_IN_WORDS)]
            device.socket.shutdown(socket.SHUT_RDWR)

        mia.run(*[f"share {LONGEST_SENTENCE}", f"send {LONGEST_SENTENCE}"] * 60)
        assert [content for _, _, content in mia.messages] == [LONGEST_SENTENCE] * 121
        assert [content for _, _, content in Device("mum").messages] == [LONGEST_IN_WORDS] * 121

        mum = Device("mum", position=121)
        pictures = f"mia 1 {LONGEST_SENTENCE}"
        mum.run(f"show {pictures}", f"alert {pictures}", f"reply 1 {LONGEST_TEXT}")
        contents = [content for _, _, content in mum.messages]
        assert contents == [LONGEST_IN_WORDS] * 2 + [LONGEST_TEXT]
        mia.read_until("urgent")
        assert mia.messages[121:] == [
            ("message", 122, LONGEST_SENTENCE),
            ("urgent", 123, LONGEST_SENTENCE),
        ]


def the_longest_quotes_are_never_shortened():
    with broker("--data", "quotes"):
        mia = mia_with_the_longest_words()
        mia.run(f"send {LONGEST_SENTENCE}")
        Device("mum").run(*[f"show mia 1 {LONGEST_SENTENCE}"] * 120)

        for name, view, content in [
            ("dad", "words", LONGEST_IN_WORDS),
            ("mia", "symbols", LONGEST_SENTENCE),
        ]:
            device = Device(name, view)
            assert device.messages == [("message", id, content) for id in range(1, 122)]
            quote = f"quote message 1 mia {view} {content}"
            assert device.quotes == {id: quote for id in range(2, 122)}


def a_long_list_and_a_long_backlog_hold_up_nobody():
    entries = [f"{number:0>64} {number:w>100}" for number in range(10_000)]
    entries += ["p10 all done", "p3 pizza", "p4 pasta"]
    with broker("--data", "pictures"):
        mia, dad = Device("mia", "symbols"), Device("dad")
        mia.run(*[f"word {entry}" for entry in reversed(entries)], "claim")
        dad.run(*["say Hello"] * 20_000)
        mum = Device("mum")
        mum.run("show mia - p3")
        assert mum.waiting == "waiting mia 1 20001"

        mum.socket.sendall(b"vocabulary mia\n")
        time.sleep(1)
        sent_at = time.monotonic()
        dad.run("urgent Taxi")
        mia.read_until("urgent")
        assert time.monotonic() - sent_at < 2
        time.sleep(2)

        mum.read_until("ok")
        assert mum.words == [f"word mia {entry}" for entry in entries]
        mum.run()
        assert mia.messages == mum.messages[20_001:] == [("urgent", 20_002, "Taxi")]


def a_child_can_claim_anything_on_a_long_screen():
    count = 1100
    with broker("--data", "claims"):
        Device("mia").run("claim")
        Device("mum").run(*["say Hello", "urgent Overtaking"] * count)
        Device("mia").run(*["next"] * count, *[f"claim {id}" for id in range(1, 2 * count + 1)])


def flip_middle_bit(path):
    with open(path, "r+b") as file:
        contents = bytearray(file.read())
        contents[len(contents) // 2] ^= 1
        file.seek(0)
        file.write(contents)


def a_damaged_message_keeps_no_other_from_anyone():
    said = [("message", id, os.urandom(1900).hex()) for id in range(1, 8001)]
    with broker("--data", "damaged") as process:
        Device("mia").run("claim")
        Device("mum").run(*[f"say {text}" for _, _, text in said])
        process.terminate()
        assert process.wait(30) == 0

    table = max(glob.glob("damaged/store/*.table"), key=os.path.getsize)
    flip_middle_bit(table)
    with broker("--data", "damaged"):
        dad, mia = Device("dad"), Device("mia")
        [lost] = [message[1] for message in dad.messages if message[0] == "lost"]
        readable = said[: lost - 1] + [("lost", lost)] + said[lost:]
        assert dad.messages == readable

        mia.run(*["next"] * (lost + 1))
        dad.run("urgent Taxi")
        mia.read_until("urgent")
        assert mia.messages == readable[: lost + 1] + [("urgent", 8001, "Taxi")]

    with broker("--data", "damaged"):
        assert Device("mia", position=lost - 1).messages == mia.messages[lost - 1 :]

    flip_middle_bit(table)
    with broker("--data", "damaged"):
        assert Device("dad", position=lost - 1).messages[0] == said[lost - 1]


def a_copy_of_the_data_can_be_restored():
    for text, command in [("One", "cp -a kept copy"), ("Two", "mv kept old && cp -a copy kept")]:
        with broker("--data", "kept"):
            Device("mum").run(f"say {text}")
        subprocess.run(command, shell=True, check=True)

    with broker("--data", "kept"):
        Device("mum").run("urgent Call me")
        assert Device("dad").messages == [("message", 1, "One"), ("urgent", 2, "Call me")]
        assert Device("dad", position=2).messages == []  # README.md warns of this.


def a_full_broker_turns_a_device_away_until_another_hangs_up():
    with broker("--data", "full", max_files=256):  # That leaves 96 slots.
        devices = [Device(name) for name in COUSINS[:12] for _ in range(8)]
        with connect() as extra:
            assert extra.makefile().read() == "error full\n"
        for device in devices:
            device.run()

        devices[0].socket.shutdown(socket.SHUT_WR)
        assert devices[0].reader.read() == ""
        assert ask_and_half_close(f"hello {token('mia')} words 0\n")[0] == "ok mia child"


def one_member_cannot_take_every_slot():
    with broker("--data", "slots", max_files=256):  # That leaves 96 slots.
        mum = Device("mum")
        dads = [Device("dad") for _ in range(200)]
        for device in dads[:192]:
            assert device.reader.read() == "error replaced\n"

        Device("mia").run("urgent help")
        for device in [mum, *dads[192:]]:
            device.read_until("urgent")
            device.run()


def devices_that_have_stopped_reading_cannot_take_every_slot():
    # The short backlog fits in a socket's buffers, and the long one leaves the broker's write stuck.
    for count in (100, 2000):
        with broker("--data", f"stuck-{count}", max_files=256), contextlib.ExitStack() as sockets:
            Device("mum").run(*[f"say {LONGEST_TEXT}"] * count)
            for _ in range(110):
                dad = sockets.enter_context(connect())
                dad.sendall(f"hello {token('dad')} words 0\n".encode())
                assert dad.recv(16, socket.MSG_WAITALL) == b"ok dad relative\n"

            Device("mia", position=count).run("urgent help")


def devices_that_go_on_sending_cannot_take_every_slot():
    with broker("--data", "chatty", max_files=256):
        dads = []
        for _ in range(200):
            dads.append(Device("dad"))
            for device in dads:
                with contextlib.suppress(ConnectionError):
                    device.socket.sendall(b"ping\n")

        Device("mia").run("urgent help")


def a_half_closed_connection_sends_only_its_whole_lines():
    with broker("--data", "cut"):
        mia = Device("mia")
        mia.socket.sendall(b"send hello\nsend me want")
        mia.socket.shutdown(socket.SHUT_WR)
        mia.reader.read()  # The broker closes its end once it has dealt with all of that.
        assert Device("mum").messages == [("message", 1, "[hello]")]


def ask_and_half_close(text):
    """Does what `printf … | nc -N` does, and returns all that the broker sends."""
    with connect() as connection:
        connection.sendall(text.encode())
        connection.shutdown(socket.SHUT_WR)
        return connection.makefile(encoding="utf-8").read().splitlines()


def a_half_closed_connection_still_catches_up():
    count = 210
    with broker("--data", "history"):
        Device("mum").run(*["say Hello"] * count)
        for name, position, pings, cut_line in itertools.product(
            ["mum", "mia"], range(count + 1), [0, 2], ["", "urgent cut"]
        ):
            hello = f"hello {token(name)} words {position}\n"
            lines = ask_and_half_close(hello + "ping\n" * pings + cut_line)
            case = (name, position, pings, cut_line)
            positions = [int(line.split()[1]) for line in lines if line.startswith("message")]
            assert positions == list(range(position + 1, count + 1)), case
            assert lines.count("ok") == pings and lines.count("ready") == 1, case
            assert not any(line.startswith("urgent") for line in lines), case


def with_a_certificate_devices_need_tls():
    subprocess.run(
        "openssl req -x509 -newkey rsa:2048 -nodes -subj /CN=localhost -keyout key.pem "
        "-addext subjectAltName=DNS:localhost -out chain.pem".split(),
        check=True,
        capture_output=True,
    )
    with broker("--data", "secured", "--certificate", "chain.pem", "--key", "key.pem"):
        tls = ssl.create_default_context(cafile="chain.pem")
        mia, mum = Device("mia", tls=tls), Device("mum", tls=tls)
        mum.socket.sendall(b"say Hello\n")
        mia.read_until("message")
        assert mia.messages == [("message", 1, "Hello")]

        plain = connect()
        plain.sendall(f"hello {token('mum')} words 0\n".encode())
        with contextlib.suppress(ConnectionResetError):
            assert b"ok" not in plain.makefile("rb").read()


with open("family.txt", "w") as file:
    file.write(f"mia 1 {token('mia')}\nmum 0 {token('mum')}\ndad 0 {token('dad')}\n")
    file.writelines(f"{name} 0 {token(name)}\n" for name in COUSINS)

a_long_backlog_survives_a_kill()
a_child_with_a_pace_is_not_flooded_on_return()
the_longest_sentences_reach_many_devices()
the_longest_quotes_are_never_shortened()
a_long_list_and_a_long_backlog_hold_up_nobody()
a_child_can_claim_anything_on_a_long_screen()
a_damaged_message_keeps_no_other_from_anyone()
a_copy_of_the_data_can_be_restored()
a_full_broker_turns_a_device_away_until_another_hangs_up()
one_member_cannot_take_every_slot()
devices_that_have_stopped_reading_cannot_take_every_slot()
devices_that_go_on_sending_cannot_take_every_slot()
a_half_closed_connection_sends_only_its_whole_lines()
a_half_closed_connection_still_catches_up()
with_a_certificate_devices_need_tls()
