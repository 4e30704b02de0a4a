"""The Rowing Club's membership software."""
from .members import Member, find_member
