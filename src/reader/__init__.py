"""Reads one Python file, for python.py."""
