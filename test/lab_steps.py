"""The steps that the scripts take in a lab. The admin takes each, unless it says who else."""
import datetime
from built_server import Refused, admin, call, serving, slowest

codes = [f"KESTREL-ROUND-3-{i:05}" for i in range(5000)]


def stock_the_catalog(candidates=codes):
    call("catalog/add", codes=candidates, details={"kind": "candidate"})
    call("catalog/add", codes=["REFERENCE"], details={"kind": "reference"})


def open_run():
    starts = datetime.date.today() + datetime.timedelta(days=7)
    return call("production/open", capacity=384, plan={"starts": starts.isoformat()})


def lock(run):
    call("production/lock", seen=call("runs/one", number=run)["stamp"])


def order(candidates, references=("REFERENCE",), by=admin):
    choice = {"candidates": candidates, "references": references}
    return by.call("orders/place", order={"about": {"title": "Screen"}, "choice": choice})


def cancel(number):
    call("orders/cancel", seen=call("comparisons/one", number=number)["standing"])


def remake(number, candidates):
    told = call("remakes/offer", number=number)["differences"]
    return call("remakes/order", number=number, told=told, candidates=candidates)


def flood(choices):
    """Orders each of these, until the server says that one person has ordered enough."""
    for choice in choices:
        try:
            order(choice)
        except Refused as refusal:
            assert "too_many_orders" in str(refusal), refusal
            return


def fill_ten_runs():
    for i in range(10):
        open_run()
        order(codes[i * 383 :][:383])


def order_the_most_remakes():
    """With half of its designs as references, a comparison's remakes have the most in all.

    One of its 192 references fails, and each candidate is remade alone. Returns its number and theirs.
    """
    references = [f"STANDARD-LOT-7-{i:05}" for i in range(192)]
    call("catalog/add", codes=references, details={"kind": "reference"})
    run, original = open_run(), order(codes[:192], references)
    lock(run)
    call("failures/mark", number=run, tubes=[384], reason="")
    return original, [remake(original, [code]) for code in codes[:192]]


def play(scenes):
    """Gives each scene a new server with a stocked catalog, and then prints the slowest calls."""
    for scene in scenes:
        with serving(scene.__name__):
            stock_the_catalog()
            scene()

    for export, seconds in slowest.items():
        print(f"{export}: {seconds * 1000:.0f} ms at most")
