# Notes

## Open questions about the spec
- **Is a method a definition?** Here it isn't: a class is read whole. Without types, `thing.save()` can't be traced to a method, so a tour of separate methods would silently miss dependencies. The price is that a long class makes a long session.
- **How many definitions are "most important"?** The user says, with `--stops`. Mutually dependent definitions are taken all or none, so the last group may take the tour past that number.
- **Must a feature's own starting point be in the tour?** Here it's ranked like the rest, so a short tour may leave it out. The tour then says so.
- **What is a line of the budget?** A line of an excerpt, blank lines and comments included. An excerpt is the whole definition.

## Rules that must always hold
1. I never read the same definition twice.
2. I meet a definition after every included one that it relies on, unless they form a cycle.
3. Definitions that depend on each other are in one session.
4. A session is over my line budget only when it holds one indivisible group.
5. If a stop relies on something that the tour leaves out, the stop names it.
6. Nothing is left out in favor of a definition that fewer of my features need.
7. Making a tour never runs or changes my project.
