#!/usr/bin/env python3
"""Fills the built server: first its quota of uploads, and then its memory."""
from client import MAX_REQUEST_SIZE, Client, encode, running_server

SMALL = [{"label": str(n)} for n in range(1000)]  # This takes far more memory than its JSON does.


def long_sections(count):
    return [{"label": str(n), "text": "x" * 1000} for n in range(count)]


def errors(client):
    return [(event.get("id"), event.get("error")) for event in client.reply()]


def the_quota_holds_16_of_the_largest(client):
    """The requests are padded with spaces, so what's stored takes hardly any memory."""
    kinds = [("code", "sections"), ("bill", "instructions")] * 8
    for n, (kind, field) in enumerate(kinds):
        line = encode({"id": 1, "call": f"put_{kind}", "name": str(n), field: []})
        client.socket.sendall(line.ljust(MAX_REQUEST_SIZE) + b"\n")
        client.result()
    client.send("put_code", name="more", sections=[])
    assert errors(client) == [(1, "full")]
    for n, (kind, _) in enumerate(kinds):
        client.call(f"remove_{kind}", name=str(n))


def fill(client):
    for count in range(2000):
        client.send("put_code", name=f"code {count}", sections=SMALL)
        outcome = errors(client)
        if outcome != [(1, None)]:
            assert outcome == [(1, "full")] and count > 300, (outcome, count)
            return count
    raise AssertionError("the server never filled up")


def uploads_are_refused(client):
    for count in [1000, 8000]:
        client.send("put_code", name="code 0", sections=long_sections(count))
        assert errors(client) == [(1, "full")], count
    client.send_largest("put_code", name="code 0", sections=long_sections(16_000))
    assert errors(client) == [(1, "full")]
    client.send("put_bill", name="HB1", instructions=[
        {"op": "add_section", "section": section} for section in long_sections(4000)])
    assert errors(client) == [(1, "full")]

    # Nothing was stored or replaced, and previews still work.
    [shown] = client.call("preview_section", code="code 0", section="7")
    assert shown["provisions"][0]["text"] == []
    client.send("preview_bill", code="code 0", bill="HB1")
    assert errors(client) == [(1, "not_found")]


def a_request_whose_id_there_is_no_room_to_read_is_answered():
    client = Client()
    client.send_largest("put_code", name="more", sections=[{"label": "1"}] * 1_150_000)
    assert errors(client) == [(None, "full")]
    assert client.lines.readline() == b""


def removals_make_room(client, count):
    for n in range(count // 2):
        client.call("remove_code", name=f"code {n}")
    client.call("put_code", name="more", sections=long_sections(8000))


with running_server(STET_MEMORY="512M"):
    client = Client()
    the_quota_holds_16_of_the_largest(client)
    count = fill(client)
    uploads_are_refused(client)
    a_request_whose_id_there_is_no_room_to_read_is_answered()
    removals_make_room(client, count)
