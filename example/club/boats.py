import club
from club.dues import owed


def book(name, boat):
    """Gives a seat to a member who has paid."""
    member = club.find_member(name)
    if member and owed(member) <= 0:
        seat(member, boat)


def seat(member, boat):
    if len(boat.crew) < boat.seats:
        boat.crew.append(member)
    else:
        overflow(member, boat)


def overflow(member, boat):
    if boat.spare:
        seat(member, boat.spare)
