#!/usr/bin/env python3
"""The admin who replaced a key in test/data_before_text_retries names it again. A scene can't log in as them."""
import json
import shutil
from pathlib import Path

from helpers import PASSWORD, Server, ask, call

shutil.copytree(Path(__file__).with_name("data_before_text_retries"), "data")
server = Server()
try:
    [lab] = ask("GET", "/labs", server.admin)["items"]
    path = f"/labs/{lab['id']}/keys"
    keys = ask("GET", path, server.admin)["items"]
    assert [key["revoked"] for key in keys] == [True, False]

    reply = call("POST", path, server.admin, {"label": "key", "password": PASSWORD, "replaces": keys[0]["id"]})
    assert reply.status == 409 and json.load(reply)["error"] == "already_replaced", reply.status
    assert ask("GET", path, server.admin)["items"] == keys
finally:
    server.kill()
