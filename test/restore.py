#!/usr/bin/env python3
"""Restores a backup under the built server, and follows README.md's steps to end its old tokens."""
import os
import subprocess

from client import add, call, running_server

DATABASE = os.environ["DATABASE_URL"]


def new_token(account):
    return call("POST", f"/accounts/{account}/token", status=201)["token"]


def expect_statuses(status_by_token):
    for token, status in status_by_token.items():
        call("GET", "/points", status=status, token=token)


with running_server():
    amina, baraka = (add("accounts", name=name, role="reviewer") for name in ("Amina", "Baraka"))
    leaked, removed = new_token(amina), new_token(baraka)
    subprocess.run(["pg_dump", "-Fc", "-f", "backup.dump", DATABASE], check=True)
    newer = new_token(amina)
    call("DELETE", f"/accounts/{baraka}", status=204)
    expect_statuses({leaked: 401, removed: 401, newer: 200})

subprocess.run(["pg_restore", "--clean", "--single-transaction", "-d", DATABASE, "backup.dump"], check=True)

with running_server():
    expect_statuses({leaked: 200, removed: 200, newer: 401})
    assert [account["id"] for account in call("GET", "/accounts")["items"]] == [amina, baraka]
    call("DELETE", f"/accounts/{baraka}", status=204)
    newest = new_token(amina)
    expect_statuses({leaked: 401, removed: 401, newer: 401, newest: 200})
