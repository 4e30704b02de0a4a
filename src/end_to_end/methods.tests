// Tours with --methods.
import server/scenarios { CommandResult, run_command }
import /src/main { stops_of, with_project }

test "a tour that starts at a method meets its class and fields first" with scenarios {
  bot = """
    # What a member pays each term.
    FEE = 25


    class Dues:
        '''The commands about money.'''

        fee = FEE

        def __init__(self):
            '''Starts with nobody paid.'''
            self.paid = set()

        # What one member still has to pay.
        def owed(self, name):
            return 0 if name in self.paid else self.fee

        async def remind(self, name):
            print(name, self.owed(name))

        def reset(self):
            self.paid.clear()
    """
  expected = """
    # A reading tour of `club`

    This tour has 5 stops in 2 sessions, with a budget of 10 lines for each session. Read it in order: a stop comes after the stops that it relies on, unless they form a cycle.

    ## Features

    - `Dues.remind` needs 5 definitions, and the tour has 5. Starts at: `Dues.remind` (stop 5).

    ## Contents

    - Session 1 (9 lines): `FEE`, `Dues`, `Dues.__init__`
    - Session 2 (5 lines): `Dues.owed`, `Dues.remind`

    ## Session 1 (9 lines)

    ### 1. `FEE`

    Variable in `bot.py`, lines 1-2.

    - Needed by: `Dues.remind`
    - Used by: `Dues` (stop 2)

    ```python
    # What a member pays each term.
    FEE = 25
    ```

    ### 2. `Dues`

    Class in `bot.py`, lines 5-8.

    - Needed by: `Dues.remind`
    - Builds on: `FEE` (stop 1)
    - Used by: `Dues.__init__` (stop 3), `Dues.owed` (stop 4), `Dues.remind` (stop 5)
    - Methods left out: `bot.py:Dues.reset` (line 21)

    ```python
    class Dues:
        '''The commands about money.'''

        fee = FEE
    ```

    ### 3. `Dues.__init__`

    Method in `bot.py`, lines 10-12.

    - Needed by: `Dues.remind`
    - Builds on: `Dues` (stop 2)
    - Used by: `Dues.owed` (stop 4), `Dues.remind` (stop 5)

    ```python
        def __init__(self):
            '''Starts with nobody paid.'''
            self.paid = set()
    ```

    ## Session 2 (5 lines)

    ### 4. `Dues.owed`

    Method in `bot.py`, lines 14-16.

    - Needed by: `Dues.remind`
    - Builds on: `Dues` (stop 2), `Dues.__init__` (stop 3)
    - Used by: `Dues.remind` (stop 5)

    ```python
        # What one member still has to pay.
        def owed(self, name):
            return 0 if name in self.paid else self.fee
    ```

    ### 5. `Dues.remind`

    Method in `bot.py`, lines 18-19.

    - Needed by: `Dues.remind`
    - Builds on: `Dues` (stop 2), `Dues.__init__` (stop 3), `Dues.owed` (stop 4)

    ```python
        async def remind(self, name):
            print(name, self.owed(name))
    ```

    ## Questions for the authors

    These stops have no docstring or comment. Ask before the authors leave.

    - **Stop 5** (`bot.py`, lines 18-19): What is `Dues.remind` for, and what does it take for granted when it's called?
    """
  with_project([("bot.py", bot)], () => {
    expect run_command("tour club Dues.remind --methods -l 10")
      == CommandResult { stdout: expected + "\n" }
  })
}

test "a class names its methods that aren't stops, and a method is a stop like any other"
    with scenarios {
  boats = """
    class Boat:
        count = 0
        def sink(self): Boat.count -= 1
        def launch(self): Boat.count += 1
        def book(self): pass
    """
  expected = """
    ### 1. `Boat`
    - Needed by: `Boat.launch`, `Boat.book`
    - Used by: `Boat.launch` (stop 2)
    - Methods left out: `boats.py:Boat.sink` (line 3), `boats.py:Boat.book` (line 5)
    - Changed by: `boats.py:Boat.sink` (line 3), `Boat.launch` (stop 2)
    ### 2. `Boat.launch`
    - Needed by: `Boat.launch`
    - Builds on: `Boat` (stop 1)
    """
  with_project([("boats.py", boats)], () => {
    expect stops_of("Boat.launch Boat.book -m -s 2") == expected
    text = run_command("tour club Boat.book --methods").stdout
    expect text.contains("Method in `boats.py`, line 5.")
    expect text.contains("What is `Boat.book` for, and what does it take for granted")
  })
}

test "a field leads to a method of the class that another method names" with scenarios {
  board = """
    class Board:
        '''The squares.'''

        def draw(self):
            '''Shows the squares.'''

        def update(self):
            '''Moves the pieces.'''


    class Score:
        '''The points.'''

        def draw(self):
            '''Shows the points.'''
    """
  game = """
    import pygame

    from board import Board


    class Game:
        '''One match.'''

        def __init__(self):
            '''Sets up the first round.'''
            self.reset()

        def reset(self):
            '''Clears the table.'''
            self.board = Board()

        def show(self):
            '''Paints one frame.'''
            self.board.draw()
            pygame.display.update()
    """
  expected = """
    ### 1. `Board`
    - Needed by: `play`, `preview`
    - Used by: `Board.draw` (stop 2), `Game.reset` (stop 4)
    - Methods left out: `board.py:Board.update` (line 7)
    ### 2. `Board.draw`
    - Needed by: `play`, `preview`
    - Builds on: `Board` (stop 1)
    - Used by: `Game.show` (stop 6)
    ### 3. `Game`
    - Needed by: `play`
    - Used by: `Game.reset` (stop 4), `Game.__init__` (stop 5), `Game.show` (stop 6)
    ### 4. `Game.reset`
    - Needed by: `play`
    - Builds on: `Board` (stop 1), `Game` (stop 3)
    - Used by: `Game.__init__` (stop 5)
    ### 5. `Game.__init__`
    - Needed by: `play`
    - Builds on: `Game` (stop 3), `Game.reset` (stop 4)
    - Used by: `Game.show` (stop 6)
    ### 6. `Game.show`
    - Needed by: `play`
    - Builds on: `Board.draw` (stop 2), `Game` (stop 3), `Game.__init__` (stop 5)
    - From other packages: `pygame.display.update`
    """
  with_project([("board.py", board), ("game.py", game)], () => {
    expect stops_of("play=game.py:Game.show preview=Board.draw -m") == expected
  })
}

test "a property is one stop, and may change its class" with scenarios {
  boats = """
    class Boat:
        '''Something that members can book.'''

        @property
        def fee(self):
            '''The price of an hour.'''
            return self._fee

        # How many times a price was set.
        changes = 0

        @fee.setter
        def fee(self, amount):
            self._fee = amount
            Boat.changes += 1

        def label(self):
            return f"\{self.fee} an hour"
    """
  expected = """
    ### 1. `Boat`
    - Needed by: `Boat`
    - Used by: `Boat.fee` (stop 2), `Boat.label` (stop 3)
    - Changed by: `Boat.fee` (stop 2)
    ### 2. `Boat.fee`
    - Needed by: `Boat`
    - Builds on: `Boat` (stop 1)
    - Used by: `Boat.label` (stop 3)
    ### 3. `Boat.label`
    - Needed by: `Boat`
    - Builds on: `Boat` (stop 1), `Boat.fee` (stop 2)
    """
  with_project([("boats.py", boats)], () => { expect stops_of("Boat -m") == expected })
}

test "a stop names a method that's untraced, or is needed but left out" with scenarios {
  members = """
    class Member:
        '''Someone on the roll.'''

        def __init__(self, name):
            '''Takes a name.'''
            self.name = name

        def owed(self):
            '''What they still have to pay.'''
            return 25


    def remind(member):
        '''Writes to one member.'''
        print(member.name, member.owed())


    def join(name):
        '''Signs someone up.'''
        return Member(name)
    """
  expected = """
    ### 1. `remind`
    - Needed by: `remind`
    - Couldn't be traced: `.owed`
    ### 2. `Member`
    - Needed by: `join`
    - Used by: `join` (stop 3)
    - Methods left out: `members.py:Member.__init__` (line 4), `members.py:Member.owed` (line 8)
    ### 3. `join`
    - Needed by: `join`
    - Builds on: `Member` (stop 2)
    - Relies on, but left out: `members.py:Member.__init__` (line 4)
    """
  with_project([("members.py", members)], () => {
    expect stops_of("remind join -m -s 3") == expected
  })
}

test "starts lists methods, and follows them through bases and variables" with scenarios {
  base = """
    class Command:
        def __init__(self):
            self.log = []

        def reply(self, text):
            print(text)

        def run(self):
            self.reply("done")

        @classmethod
        def describe(cls):
            return cls.__name__
    """
  commands = """
    import base


    class Ping(base.Command):
        def run(self):
            super().run()

        def help(self):
            self.reply("pong")


    ping = Ping()

    if __debug__:
        class Trace:
            def dump(self):
                pass


    def serve():
        ping.run()


    def about():
        return base.Command.describe()
    """
  expected = """
    reach  start
        8  commands.py:serve
        5  commands.py:Ping.help
        4  commands.py:about
        1  commands.py:Trace
    """
  with_project([("base.py", base), ("commands.py", commands)], () => {
    expect run_command("starts club --methods") == CommandResult { stdout: expected + "\n" }
  })
}
