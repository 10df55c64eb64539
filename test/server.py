#!/usr/bin/env python3
"""Runs the built server over real sockets, with the largest requests and many clients."""
import socket
import time
from concurrent.futures import ThreadPoolExecutor

from client import MAX_REQUEST_SIZE, Client, running_server

SECTIONS = 20_000


def section(n, fee="$5"):
    return {"label": str(n), "heading": "Fees", "subsections": [
        {"label": "a", "text": f"The fee is {fee}. It is due in May. " + "Late boats pay more. " * 29},
        {"label": "b", "text": f"Ferries under section {(n + 1) % SECTIONS}(b) are exempt."},
        {"label": "c", "text": "Subsection (a) applies to tugs."},
    ]}


def replace(cite, words, insert, **more):
    return {"op": "strike", "target": {"cite": cite, "words": words, **more}, "insert": insert}


def amended(runs):
    return "".join(run["text"] for run in runs if "struck_by" not in run)


def upload_the_largest():
    client = Client()
    client.send_largest("put_code", name="harbor", sections=[section(n) for n in range(SECTIONS)])
    client.result()
    client.send_largest("put_bill", name="HB1", instructions=[
        instruction for n in range(SECTIONS) for instruction in [
            replace(f"{n}(a)", "$5", "$8"),
            {"op": "renumber", "target": {"cite": str(n)}, "labels": [{"from": "b", "to": "d"}]},
            replace(f"{n}(b)", "exempt", "very " * 118 + "exempt"),
        ]])
    client.result()
    client.call("put_bill", name="SB2",
                instructions=[replace(f"{n}(a)", "$5", "$9") for n in range(0, SECTIONS, 2)])


def preview_the_largest():
    client = Client()
    shown = client.call("preview_bill", code="harbor", bill="HB1")
    assert [each["section"] for each in shown] == [str(n) for n in range(SECTIONS)]
    for each in shown:
        assert amended(each["provisions"][1]["text"]).startswith("The fee is $8. It is")
        assert each["unapplied"] == []
        assert [broken["problem"] for broken in each["broken_references"]] == ["renumbered"]

    *compared, verdict = client.call("preview_pair", code="harbor", bills=["HB1", "SB2"])
    assert [len(each["results"]) for each in compared] == [2, 1] * (SECTIONS // 2)
    assert verdict["order_matters"] and verdict["interfere"]


def the_deepest_brackets_are_read():
    depth = 690_000
    text = "section 7 (relating to " * depth + "section 9" + ")" * depth + " or 8"
    client = Client()
    client.send_largest("put_code", name="nested", sections=[{"label": "7", "text": text}])
    client.result()
    [shown] = client.call("preview_section", code="nested", section="7")
    assert [each["reference"] for each in shown["broken_references"]] == ["section 8", "section 9"]
    client.call("remove_code", name="nested")


def the_longest_spans_are_struck():
    count = 150_000
    client = Client()
    client.send_largest("put_code", name="wide", sections=[{"label": "7", "subsections": [
        {"label": str(n), "text": "Late boats pay more, " * 3 + "and so do tugs."} for n in range(count)]}])
    client.result()
    client.call("put_bill", name="cut", instructions=[
        replace("7", ".", "!", at_end=True),
        replace("7", ",", ".", occurrence=1, through={"words": ".", "occurrence": "last"}),
        replace("7", "more", "less.", occurrence=1, through="end")])
    [shown] = client.call("preview_bill", code="wide", bill="cut")
    assert shown["unapplied"] == []
    assert "".join(amended(each["text"]) for each in shown["provisions"]) == "Late boats pay less."
    assert [each["repealed_by"]["instruction"] for each in shown["provisions"][2:]] == (
        [2] * (count - 2) + [3])
    client.call("remove_code", name="wide")


def the_longest_texts_are_rewritten():
    prose, word = "Late boats pay more. " * 390_000, "a" * 8_000_000
    client = Client()
    for start, old, new, end in [(prose + "$", "5,000", "5,500", ". " + prose),
                                 ("A ", word + "b" + word, word + "c" + word, ".")]:
        client.send_largest("put_code", name="long", sections=[{"label": "7", "text": start + old + end}])
        client.result()
        client.send_largest("put_bill", name="long", instructions=[
            {"op": "rewrite", "target": {"cite": "7"}, "text": start + new + end}])
        client.result()
        [shown] = client.call("preview_bill", code="long", bill="long")
        by = {"bill": "long", "instruction": 1}
        assert shown["provisions"][0]["text"] == [
            {"text": start}, {"text": old, "struck_by": by}, {"text": new, "inserted_by": by}, {"text": end}]
    client.call("remove_code", name="long")
    client.call("remove_bill", name="long")


def the_longest_prose_is_counted():
    count = 220_000
    doubtful = 'Boats shall: 1. Post "Danger! Keep out"; and ii. Stay in the U.S. waters. '
    client = Client()
    client.send_largest("put_code", name="prose", sections=[
        {"label": "7", "text": doubtful * count + "They pay. Go home."}])
    client.result()
    client.call("put_bill", name="count", instructions=[
        {"op": "strike", "target": {"cite": "7", "sentence": which}} for which in [2, "last"]])
    [shown] = client.call("preview_bill", code="prose", bill="count")
    assert [(each["instruction"], each["problem"]) for each in shown["unapplied"]] == [(1, "ambiguous")]
    assert amended(shown["provisions"][0]["text"]) == doubtful * count + "They pay."
    client.call("remove_code", name="prose")


def the_longest_list_is_repeated():
    count = 200_000
    text = " under sections 4 and 4," + (" " * 80 + "4,") * count + " or 8(a), 30 days later."
    client = Client()
    client.send_largest("put_code", name="list", sections=[
        {"label": "4"}, {"label": "8", "subsections": [{"label": "a"}, {"label": "b"}]},
        {"label": "9", "text": "Pay $5" + text}])
    client.result()
    client.send_largest("put_bill", name="list", instructions=[
        {"op": "renumber", "target": {"cite": "8"},
         "labels": [{"from": "a", "to": "b"}, {"from": "b", "to": "a"}]},
        {"op": "rewrite", "target": {"cite": "9"}, "text": "Pay $6" + text}])
    client.result()
    _, shown = client.call("preview_bill", code="list", bill="list")
    assert shown["broken_references"] == [{"cite": "9", "reference": "section 8(a)", "problem": "renumbered",
                                           "now_at": "8(b)", "already_broken": False}]
    client.call("remove_code", name="list")
    client.call("remove_bill", name="list")


def many_clients_pass_one_that_stalls():
    stalled = Client()
    stalled.call("put_code", name="old", sections=[section(n) for n in range(SECTIONS)])
    stalled.send("preview_bill", code="old", bill="SB2")
    stalled.lines.readline()
    Client().call("put_code", name="old", sections=[section(n, "$6") for n in range(SECTIONS)])

    def preview(first):
        client = Client()
        for n in range(first, first + 50):
            client.send("preview_section", id=n, code="harbor", section=str(n), bill="HB1")
        events = [event for _ in range(50) for event in client.result()]
        assert sorted((each["id"], int(each["section"])) for each in events) == [
            (n, n) for n in range(first, first + 50)]

    with ThreadPoolExecutor(100) as pool:
        list(pool.map(preview, range(0, 5000, 50)))

    # It carries on with the code that it began with.
    assert [each["unapplied"] for each in stalled.result()] == [[]] * (SECTIONS // 2 - 1)


def a_client_that_stops_sending_is_answered():
    client = Client()
    client.send("preview_bill", code="harbor", bill="SB2")
    client.socket.shutdown(socket.SHUT_WR)
    assert len(client.result()) == SECTIONS // 2
    assert client.lines.readline() == b""


def begin_long_preview():
    client = Client()
    client.send("preview_pair", code="harbor", bills=["HB1", "SB2"])
    client.lines.readline()
    return client


def a_client_may_leave_during_a_preview():
    client = begin_long_preview()
    client.lines.close()
    client.socket.close()
    assert len(Client().call("preview_section", code="harbor", section="0")) == 1


def too_much_is_refused():
    client = Client()
    client.call("put_bill", name="flood", instructions=[
        replace("0(a)", "pay", "pay " * 1000, occurrence="each"),
        replace("0(a)", "pay", "x" * 1_000_000, occurrence="each")])
    client.send("preview_bill", code="harbor", bill="flood")
    assert [event.get("error") for event in client.reply()] == ["too_costly"]
    assert len(client.call("preview_section", code="harbor", section="0")) == 1

    # A preview that's open is finished first.
    client.send("preview_pair", code="harbor", bills=["HB1", "SB2"])
    client.socket.sendall(b" " * (MAX_REQUEST_SIZE + 1) + b"\n")
    assert len(client.result()) == SECTIONS + 1
    assert [event.get("error") for event in client.reply()] == ["too_long"]


with running_server() as server:
    for check in [upload_the_largest, preview_the_largest, the_deepest_brackets_are_read,
                  the_longest_spans_are_struck, the_longest_texts_are_rewritten,
                  the_longest_prose_is_counted, the_longest_list_is_repeated,
                  many_clients_pass_one_that_stalls, a_client_that_stops_sending_is_answered,
                  a_client_may_leave_during_a_preview, too_much_is_refused]:
        start = time.monotonic()
        check()
        print(f"{check.__name__}: {time.monotonic() - start:.1f} s")

    unread = begin_long_preview()  # This mustn't hold up the shutdown.
    server.terminate()
    assert server.wait(10) == 0
