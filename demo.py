#!/usr/bin/env python3
"""Publishes a made-up match, and watches it as a fan who is 40 minutes late and wants to be live
in 10. A second here stands for a minute of the match.

    python3 demo.py PORT TOKEN
"""
import hashlib
import socket
import sys
import threading
import time

PORT, TOKEN = int(sys.argv[1]), sys.argv[2]
SEGMENT_MS = 500
RECORDED, TOTAL = 80, 106
STALLED_INDEX = 47

# For each index, what happens, and its importance, needs and score. The rest is midfield play.
MOMENTS = {
    0: ("kick-off", "6 - -"),
    13: ("a corner", "2 - -"),
    14: ("a header goes in", "8 13 1-0"),
    31: ("a great save", "7 - -"),
    44: ("a foul in the box", "3 - -"),
    46: ("the referee checks the replay", "2 44 -"),
    47: ("the penalty is scored", "8 46 1-1"),
    66: ("a red card", "9 - -"),
    88: ("a counterattack", "2 - -"),
    89: ("a goal while the fan is catching up", "8 88 2-1"),
    103: ("a live goal", "8 102 2-2"),
}


def connect():
    return socket.create_connection(("127.0.0.1", PORT)).makefile("rwb")


def send(stream, line, footage=b""):
    stream.write(f"{line}\n".encode() + footage)
    stream.flush()


def ask(stream, line, footage=b""):
    send(stream, line, footage)
    reply = stream.readline().decode().strip()
    if not reply.startswith("OK"):
        sys.exit(f"{line.split()[0]} got {reply}")


def publish(camera, index):
    title, tags = MOMENTS.get(index, ("midfield play", f"{index * 7 % 3} - -"))
    footage = title.encode()
    checksum = hashlib.sha256(footage).hexdigest()
    ask(camera, f"SEGMENT demo {index} {SEGMENT_MS} {tags} {len(footage)} {checksum}", footage)


def publish_the_rest(camera):
    for index in range(RECORDED, TOTAL):
        time.sleep(SEGMENT_MS / 1000)
        publish(camera, index)
    ask(camera, "END demo")


def watch():
    fan, began = connect(), time.monotonic()
    send(fan, "WATCH demo 10000")
    for line in fan:
        words = line.decode().split()
        stamp = f"{time.monotonic() - began:5.1f}s"
        if words[0] != "SEGMENT":
            print(stamp, *words)
            continue

        print(stamp, "SEGMENT", words[1], fan.read(int(words[4])).decode())
        if int(words[1]) == STALLED_INDEX:
            print(stamp, "(the download stalls)")
            time.sleep(2)
        send(fan, f"GOT {words[1]}")


def main():
    camera = connect()
    for line in (f"AUTH {TOKEN}", "DELETE demo", "OPEN demo"):
        ask(camera, line)
    for index in range(RECORDED):
        publish(camera, index)
    threading.Thread(target=publish_the_rest, args=(camera,), daemon=True).start()
    watch()


main()
