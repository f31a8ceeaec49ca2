"""What the scripts here share: starting the built server, and calling it."""
import http.client
import json
import os
import subprocess
import time

PASSWORD = "a long password"


def call(method, path, token, body=None, content_type="application/json"):
    connection = http.client.HTTPConnection("127.0.0.1", int(os.environ["PORT"]), timeout=300)
    headers = {"content-type": content_type}
    if token:
        headers["authorization"] = f"Bearer {token}"
    connection.request(method, path, json.dumps(body) if isinstance(body, dict) else body, headers)
    return connection.getresponse()


def ask(method, path, token, body=None):
    reply = call(method, path, token, body)
    assert reply.status < 300, (path, reply.status, reply.read())
    return json.load(reply)


class Server:
    def __init__(self):
        self.start()
        self.admin = ask("POST", "/login", None, {"name": "admin", "password": PASSWORD})["token"]

    def start(self):
        settings = {**os.environ, "ADMIN_NAME": "admin", "ADMIN_PASSWORD": PASSWORD}
        self.process = subprocess.Popen([os.environ["PROGRAM"]], env=settings, stdout=subprocess.PIPE)
        assert self.process.stdout.readline(), "the server didn't start"

    def kill(self):
        self.process.kill()
        self.process.wait()

    def new_lab_key(self):
        lab = ask("POST", "/labs", self.admin, {"name": "a lab"})["id"]
        return ask("POST", f"/labs/{lab}/keys", self.admin, {"label": "key", "password": PASSWORD})["key"]

    def peak_mib(self):
        with open(f"/proc/{self.process.pid}/status") as status:
            return next(int(line.split()[1]) >> 10 for line in status if line.startswith("VmHWM"))


def send(key, pieces, release="v1"):
    def form():
        buffer = bytearray(b'--edge\r\ncontent-disposition: form-data; name="file"; filename="a"\r\n\r\n')
        for piece in pieces:
            buffer += piece.encode() if isinstance(piece, str) else piece
            if len(buffer) >= 1 << 20:
                yield bytes(buffer)
                buffer.clear()
        yield bytes(buffer) + b"\r\n--edge--\r\n"

    return call("POST", f"/uploads?release={release}", key, form(), "multipart/form-data; boundary=edge")


def upload(key, pieces, release="v1"):
    reply = send(key, pieces, release)
    assert reply.status == 202, (reply.status, reply.read())
    return json.load(reply)["id"]


def outcome(key, upload_id):
    began, slowest = time.time(), 0
    while time.time() - began < 900:
        asked = time.time()
        found = ask("GET", f"/uploads/{upload_id}", key)
        slowest = max(slowest, time.time() - asked)
        if found["status"] != "checking":
            print(f"  {found['status']} after {time.time() - began:.1f} s; slowest poll {slowest:.2f} s")
            return found
        time.sleep(0.05)
    raise AssertionError("the check didn't end")


def row(kind, start, end, attributes, phase=".", sequence="chr1", strand="+"):
    return f"{sequence}\tlab\t{kind}\t{start}\t{end}\t.\t{strand}\t{phase}\t{attributes}\n"
