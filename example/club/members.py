import json

ROSTER_FILE = "roster.json"


class Member:
    """One person on the roster."""

    def __init__(self, name, year, paid=0):
        self.name, self.year, self.paid = name, year, paid


def load_roster():
    with open(ROSTER_FILE) as file:
        return [Member(**fields) for fields in json.load(file)]


def find_member(name):
    """Returns the member with this name, or None."""
    return next((member for member in load_roster() if member.name == name), None)
