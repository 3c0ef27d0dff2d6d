#!/usr/bin/env python3
"""Runs the built server through a year of a busy office, and then the largest requests.

Several clients write at once. Give a number of weeks as an argument for a longer history.
"""
import http.client
import json
import os
import subprocess
import sys
import time
from concurrent.futures import ThreadPoolExecutor
from datetime import date, timedelta
from decimal import Decimal

WEEKS = int(sys.argv[1]) if len(sys.argv) > 1 else 52
TOKEN = "the-admin-token-for-this-script"
MAX_BODY = 65_536
FIRST_DAY = date(2017, 1, 2)


def encode(body):
    return json.dumps(body, separators=(",", ":"), default=str)


def call(method, path, body=None, may_be_refused=None, token=TOKEN):
    """Sends a request, and sends it again if the server says that it's busy.

    `may_be_refused` is a status and a part of its body, for which this returns None.
    """
    headers = {"authorization": f"Bearer {token}", "content-type": "application/json"}
    for _ in range(20):
        connection = http.client.HTTPConnection("127.0.0.1", int(os.environ["PORT"]), timeout=60)
        connection.request(method, path, body and encode(body), headers)
        reply = connection.getresponse()
        text = reply.read()
        connection.close()
        if reply.status != 503 or not reply.getheader("retry-after"):
            break
        print(f"busy: {method} {path}")
        time.sleep(0.1)
    if may_be_refused and reply.status == may_be_refused[0]:
        assert may_be_refused[1] in text, text
        return None
    assert reply.status < 300, (method, path, reply.status, text)
    return json.loads(text, parse_float=Decimal) if text else None


def timed(method, path, body=None, **options):
    start = time.monotonic()
    reply = call(method, path, body, **options)
    print(f"{method} {path}: {time.monotonic() - start:.2f} s")
    return reply


def wait_until_up(server):
    for _ in range(600):
        assert server.poll() is None, "the server stopped"
        try:
            return call("GET", "/suppliers")
        except ConnectionError:
            time.sleep(0.1)
    raise AssertionError("the server didn't start")


def offer(supplier, name, first, last, products):
    return dict(supplier_id=supplier, name=name, starts_on=first, ends_on=last, buy=10, get=1,
                product_ids=products)


def purchase(send, supplier, name, day, products, boxes, gifts):
    """Orders, receives and pays for each product at $9.99 a line, plus $7.77 for shipping."""
    lines = send("POST", "/orders", dict(
        supplier_id=supplier, reference=name, placed_on=day,
        lines=[dict(product_id=product, boxes=boxes) for product in products]))["lines"]
    paid = [dict(order_line_id=line["id"], boxes=boxes) for line in lines]
    send("POST", "/deliveries", dict(
        supplier_id=supplier, delivered_on=day, paid=paid,
        free=[dict(product_id=products[0], boxes=gifts)]))
    invoice = dict(supplier_id=supplier, number=name, issued_on=day, shipping_and_tax=7.77,
                   lines=[dict(line, amount=9.99) for line in paid])
    send("POST", "/invoices", invoice)
    return paid, invoice


def one_suppliers_history(supplier, products):
    """Each week has an offer, under which 25 lines of 4 boxes earn 10, and 9 are sent.

    The week's order has 5 more lines, which no offer covers.
    """
    for week in range(WEEKS):
        day = FIRST_DAY + timedelta(weeks=week)
        bought = products[week % 100:][:30]
        weekly = offer(supplier, f"Week {week}", day, day + timedelta(6), bought[:25])
        call("POST", "/offers", weekly)
        purchase(call, supplier, f"W{week}", day, bought, boxes=4, gifts=9)


def small_orders_at_once(suppliers, product):
    """Each supplier runs two offers before its history, and gets twelve orders of 6 at once."""
    day = FIRST_DAY - timedelta(1)
    for supplier in suppliers:
        tens = offer(supplier, "Tens", day, day, [product])
        call("POST", "/offers", tens)
        call("POST", "/offers", dict(tens, name="Hundreds", buy=100, get=15))

    def buy(supplier, number):
        [line] = call("POST", "/orders", dict(
            supplier_id=supplier, reference=f"S{number}", placed_on=day,
            lines=[dict(product_id=product, boxes=6)]))["lines"]
        call("POST", "/deliveries", dict(
            supplier_id=supplier, delivered_on=day, paid=[dict(order_line_id=line["id"], boxes=6)]))

    start = time.monotonic()
    with ThreadPoolExecutor(4) as pool:
        list(pool.map(buy, suppliers * 12, range(36)))
    print(f"small orders: {time.monotonic() - start:.1f} s")


def close(send, offer_id, reference, boxes, credit, **options):
    return send("POST", "/closures", dict(
        offer_id=offer_id, reference=reference, closed_on=FIRST_DAY, boxes=boxes, credit=credit),
        **options)


def close_at_once(offer_id):
    """Eight managers each close one box of an offer that's owed 7. Returns their closures."""
    with ThreadPoolExecutor(8) as pool:
        refusal = 409, b'"code":"not_owed"'
        replies = pool.map(
            lambda n: close(call, offer_id, f"C{n}", 1, 1.01, may_be_refused=refusal), range(8))
    return [reply for reply in replies if reply]


def correct_while_billing(supplier, product, assistant, number):
    """An order is moved a day later as an invoice of its old day comes, so one has to be refused."""
    order = call("POST", "/orders", dict(
        supplier_id=supplier, reference=f"R{number}", placed_on=date(2000, 1, 1),
        lines=[dict(product_id=product, boxes=1)]))
    invoice = dict(supplier_id=supplier, number=f"R{number}", issued_on=order["placed_on"],
                   lines=[dict(order_line_id=order["lines"][0]["id"], boxes=1, amount=1)])
    with ThreadPoolExecutor(2) as pool:
        corrected = pool.submit(
            call, "PUT", f"/orders/{order['id']}/date", dict(placed_on=date(2000, 1, 2)),
            may_be_refused=(409, b'"code":"too_late"'), token=assistant)
        time.sleep(0.004 * number)
        billed = call("POST", "/invoices", invoice, may_be_refused=(400, b"was ordered later"))
    assert (corrected.result() is None) != (billed is None)
    if billed:
        call("DELETE", f"/invoices/{billed['id']}")
    call("DELETE", f"/orders/{order['id']}")


def check_reports(owed, spent):
    report = timed("GET", "/owed")
    assert report["boxes_owed"] == owed
    assert all(sum(due["boxes"] for due in each["due"]) == each["owed"] for each in report["offers"])
    costs = timed("GET", "/costs")
    assert costs["total_spent"] == spent == sum(row["real_cost"] for row in costs["products"])


def run():
    suppliers = [call("POST", "/suppliers", dict(name=name))["id"] for name in "ABC"]
    products = [call("POST", "/products", dict(name=f"P{n}"))["id"] for n in range(1100)]
    start = time.monotonic()
    with ThreadPoolExecutor() as pool:
        list(pool.map(lambda supplier: one_suppliers_history(supplier, products), suppliers))
    print(f"history: {time.monotonic() - start:.1f} s")

    owed = 3 * WEEKS
    spent = 3 * WEEKS * (30 * Decimal("9.99") + Decimal("7.77"))
    check_reports(owed, spent)

    small_orders_at_once(suppliers, products[-1])
    owed += 3 * 7
    check_reports(owed, spent)
    assert call("GET", "/owed?as_of=9999-12-31")["boxes_overdue"] == owed

    tens = next(each for each in call("GET", "/owed")["offers"] if each["name"] == "Tens")
    assert len(close_at_once(tens["offer_id"])) == 7
    owed -= 7
    spent -= 7 * Decimal("1.01")
    check_reports(owed, spent)

    account = call("POST", "/accounts", dict(name="Ann", role="assistant"))["id"]
    assistant = call("POST", f"/accounts/{account}/token")["token"]
    for number in range(20):
        correct_while_billing(suppliers[0], products[0], assistant, number)

    # An offer that covers everything is entered late, and takes just the lines that had none.
    supplier, last_day = suppliers[0], date(9999, 12, 31)
    everything = offer(supplier, "Everything", FIRST_DAY, last_day, products)
    offer_id = timed("POST", "/offers", everything)["id"]
    assert timed("GET", f"/offers/{offer_id}")["boxes_counted"] == 20 * WEEKS
    owed += 2 * WEEKS

    # At a better rate, it takes the lines of 4 that each week's gifts don't need. At a poor rate,
    # the weeks take them back, one move each.
    unsettled = call("GET", f"/owed?supplier_id={supplier}")["offers"]
    spare = sum(10 * week["owed"] // 4 * 4 for week in unsettled if week["name"].startswith("Week"))
    assert spare > 0
    for terms, taken in (dict(get=2), spare), (dict(buy=100_000), 0), ({}, 0):
        timed("PUT", f"/offers/{offer_id}", dict(everything, **terms))
        assert call("GET", f"/offers/{offer_id}")["boxes_counted"] == 20 * WEEKS + taken

    # As many lines as an invoice's body can hold, with the most boxes that a line can.
    paid, invoice = purchase(timed, supplier, "Big", last_day, products, boxes=100_000, gifts=1)
    assert 0.85 * MAX_BODY < len(encode(invoice)) <= MAX_BODY
    spent += len(products) * Decimal("9.99") + Decimal("7.77")
    earned = len(products) * 10_000
    check_reports(owed + earned - 1, spent)

    # That order leaves its offer, and comes back.
    path = f"/orders/{call('GET', '/orders')['items'][0]['id']}/date"
    for day, under in (date(1900, 1, 1), None), (last_day, offer_id):
        lines = timed("PUT", path, dict(placed_on=day), token=assistant)["lines"]
        assert [line["offer_id"] for line in lines] == [under] * len(products)
    check_reports(owed + earned - 1, spent)

    # The largest closure, whose credit is shared by every product.
    closure = close(timed, offer_id, "Big", 100_000, 10_000_000)
    check_reports(owed + earned - 1 - 100_000, spent - 10_000_000)

    # That order earned the closed gifts, so only the manager may take its boxes away.
    delivery = f"/deliveries/{call('GET', '/deliveries')['items'][0]['id']}"
    refused = dict(may_be_refused=(409, b'"code":"gift_received"'), token=assistant)
    assert timed("PUT", path, dict(placed_on=date(1900, 1, 1)), **refused) is None
    assert timed("DELETE", delivery, **refused) is None

    timed("PUT", f"/offers/{offer_id}", dict(everything, get=2))
    sent_back = dict(supplier_id=supplier, returned_on=last_day, paid=paid)
    told = timed("POST", "/returns/preview", sent_back)
    assert told["boxes_forfeited"] == 2 * earned
    assert timed("POST", "/returns", sent_back)["effect"] == told
    assert timed("DELETE", delivery, may_be_refused=(409, b"sent back")) is None
    timed("GET", "/costs")
    timed("DELETE", f"/closures/{closure['id']}")
    timed("DELETE", f"/offers/{offer_id}")
    assert timed("GET", "/backorders")["items"] == []
    timed("DELETE", f"/returns/{call('GET', '/returns')['items'][0]['id']}")
    timed("DELETE", delivery, token=assistant)


with open("server.log", "w") as log:
    server = subprocess.Popen(
        [os.environ["PROGRAM"]], env=dict(os.environ, ADMIN_TOKEN=TOKEN), stderr=log)
try:
    wait_until_up(server)
    run()
except BaseException:
    print(open("server.log").read()[-2000:])
    raise
finally:
    server.terminate()
    server.wait()
