"""Writes day.log for a server, and picks questions about it."""
import random
import subprocess
from typing import NamedTuple

from support.server import PROGRAM


class MadeUpDay(NamedTuple):
    events: int
    orders: int

    def write(self):
        make_day("--events", str(self.events), "--orders", str(self.orders))


SHORT_DAY = MadeUpDay(500_000, 50_000)
LARGE_DAY = MadeUpDay(5_000_000, 500_000)  # A follow takes long enough to hold others up.

# Order 1's place on the still day.
STILL_PLACE = "place buy price 0 quantity 1000 orders-ahead 1 quantity-ahead 1000"


def make_day(*options):
    subprocess.run([PROGRAM, "make-day", "--out", "day.log", *options], check=True)


def write_empty_day():
    open("day.log", "w").close()


def write_still_day():
    """So many orders wait all day, 1,000 at each price, that a place in line is slow to find.

    The last of them shrinks each millisecond of noon.
    """
    orders = 300_000
    with open("day.log", "w") as log:
        for order in range(orders):
            log.write(f"09:30:00 add {order} buy {order // 1000} 1000\n")
        for ms in range(1000):
            log.write(f"12:00:00.{ms:03} change {orders - 1} 299 {1000 - ms}\n")


def pick_adds(count):
    with open("day.log") as log:
        return random.Random(1).sample([line.split() for line in log if " add " in line], count)


def pick_places():
    """Each is about an order that has just arrived, at some time in the whole day."""
    return [f"place {add[0]} {add[2]}" for add in pick_adds(1000)]


def pick_follows():
    return [follow_all_day(add[2]) for add in pick_adds(500)]


def follow_all_day(order):
    return f"follow 09:00:00 16:00:00 {order} 20"


def urgent(questions):
    return [f"urgent {question}" for question in questions]
