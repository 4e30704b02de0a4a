from .members import Member, load_roster

# Pounds a term, by year of study.
FEES = {1: 10, 2: 25}
FEES[3] = FEES[2]


def owed(member: Member):
    return FEES[member.year] - member.paid


def send_reminders():
    """Prints a reminder for everyone who's behind."""
    for member in load_roster():
        if owed(member) > 0:
            print(f"{member.name} owes {owed(member)}")
