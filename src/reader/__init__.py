"""Reads one Python file, for python.py. requirements.txt lists this folder, so that it ships with the program.

Begin at statements.py, which asks the other modules for each part of a Statement. Those that look at names rest on
nodes.py and scopes.py, which say whose each name is.
"""
