"""The leaves that the scripts play on."""
import re
from collections import namedtuple


class Leaf(namedtuple("Leaf", "name title")):
    def solution(self):
        """The guide's keys, as the words that solutions.stet has."""
        with open("site/src/solutions.stet") as source:
            return re.search(f':{self.name} => """(.*?)"""', source.read(), re.S)[1].split()


WHEEL = Leaf("wheel", "The Wheel of the Heavens")
LABYRINTH = Leaf("labyrinth", "The Labyrinth")
TOWER = Leaf("bell_tower", "The Bell Tower")
CASTLE = Leaf("castle", "The Castle")
