#!/usr/bin/env python3
"""Sees that the built server stops a call after 30 s of processor time, and only that call."""
import json
import resource

from client import Client, running_server

CITERS = 20_000

with running_server() as server:
    # Each batch of sections is well within the limit, so only their total can reach it.
    client = Client()
    wide = {"label": "0", "subsections": [{"label": str(n)} for n in range(200_000)]}
    citers = [{"label": str(n + 1), "text": "section 0(1); " * 30} for n in range(CITERS)]
    client.call("put_code", name="harbor", sections=citers + [wide])
    client.call("put_bill", name="HB1", instructions=[{"op": "repeal", "target": {"cite": "0(1)"}}])
    client.send("preview_bill", code="harbor", bill="HB1")
    assert json.loads(client.lines.readline())["section"] == "1"

    assert len(Client().call("preview_section", code="harbor", section="1")) == 1

    *shown, last = client.reply()
    assert last["error"] == "too_costly" and "processor time" in last["message"], last
    assert [each["section"] for each in shown] == [str(n + 2) for n in range(len(shown))]
    assert len(client.call("preview_section", code="harbor", section="1")) == 1

    server.terminate()
    assert server.wait(10) == 0

# This includes the uploads and the other calls.
usage = resource.getrusage(resource.RUSAGE_CHILDREN)
assert 29 < usage.ru_utime + usage.ru_stime < 40, usage
print(f"processor time: {usage.ru_utime + usage.ru_stime:.1f} s")
