"""What the scripts here share. It has no #! line, so it isn't run as one of them."""
import json
import os
import subprocess
import time
import urllib.error
import urllib.request

ADMIN = "the admin's token for these scripts"
TERMS = 2000  # the most that a chapter takes
ALL_PAGES = {"first": 1, "last": 1_000_000}


def call(token, method, path, body=None, status=None):
    request = urllib.request.Request(
        os.environ["URL"] + path,
        method=method,
        data=None if body is None else json.dumps(body, ensure_ascii=False).encode(),
        headers={"authorization": "Bearer " + token, "content-type": "application/json"},
    )
    try:
        reply = urllib.request.urlopen(request, timeout=120)
    except urllib.error.HTTPError as refusal:
        reply = refusal
    text = reply.read()
    assert reply.status == status if status else reply.status < 300, (path, reply.status, text[:300])
    return json.loads(text) if text else None


def timed(label, *args):
    began = time.monotonic()
    reply = call(*args)
    print(f"{label}: {time.monotonic() - began:.2f} s", flush=True)
    return reply


def wait_until_up():
    for _ in range(600):
        try:
            return urllib.request.urlopen(os.environ["URL"] + "/healthz")
        except OSError:
            time.sleep(0.1)
    raise SystemExit("the server didn't start")


def with_server(scene):
    server = subprocess.Popen([os.environ["PROGRAM"]], env={**os.environ, "ADMIN_TOKEN": ADMIN})
    try:
        wait_until_up()
        scene()
    finally:
        server.terminate()
        server.wait()


def new_book():
    """Returns the editor's token, their account's id and the book's path."""
    account = call(ADMIN, "POST", "/accounts", {"name": "eve", "role": "member"})["id"]
    eve = call(ADMIN, "POST", f"/accounts/{account}/token", {})["token"]
    book = call(ADMIN, "POST", "/books", {"title": "Big", "editor_id": account})["id"]
    return eve, account, f"/books/{book}"


def add_chapters(eve, account, book, numbers):
    for number in numbers:
        call(eve, "PUT", f"{book}/chapters/{number}", {"title": "One", "author_id": account})


def name(label):
    """Returns a name of 200 bytes."""
    return f"É{label}".rjust(199, "x")


def heading(number):
    return [name("root")] + [name(f"{number} {level}") for level in range(4)]
