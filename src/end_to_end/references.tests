// References that a tour could easily miss, or make up.
import server/scenarios { run_command }
import /src/main { stops_of, with_project }

test "a file with its folder's name doesn't hide its neighbors" with scenarios {
  files = [
    ("club.py", "def main(): pass"),
    ("dues.py", "def owed(): return 10"),
    ("remind.py", "from club import dues\ndef remind(): return dues.owed()"),
    ("report.py", "import club.dues as dues\ndef report(): return dues.owed()"),
  ]
  expected = """
    ### 1. `owed`
    - Needed by: `remind`, `report`
    - Used by: `remind` (stop 2), `report` (stop 3)
    ### 2. `remind`
    - Needed by: `remind`
    - Builds on: `owed` (stop 1)
    ### 3. `report`
    - Needed by: `report`
    - Builds on: `owed` (stop 1)
    """
  with_project(files, () => { expect stops_of("remind report") == expected })
}

test "a line that fills in a variable is part of it, even with a comprehension in its index"
    with scenarios {
  sheet = """
    import pandas


    def blank():
        '''Gives the value of an empty cell.'''
        return 0


    # What each member has paid.
    df = pandas.read_csv("dues.csv")
    df[[c for c in df if c != "name"]] = blank()


    def report():
        '''Adds up the payments.'''
        return df.sum()
    """
  expected = """
    ### 1. `blank`
    - Needed by: `report`
    - Used by: `df` (stop 2)
    ### 2. `df`
    - Needed by: `report`
    - Builds on: `blank` (stop 1)
    - From other packages: `pandas.read_csv`
    - Used by: `report` (stop 3)
    ### 3. `report`
    - Needed by: `report`
    - Builds on: `df` (stop 2)
    """
  with_project([("dues.py", sheet + each("", "\nc = 1"))], () => {
    expect stops_of("report") == expected
    expect run_command("tour club report").stdout.contains("Variable in `dues.py`, lines 9-11.")
  })
}

test "a star import doesn't drag in another file's trial code" with scenarios {
  game = """
    from utils import *


    def draw():
        '''Draws the game.'''
        show(board)


    # The pieces in play.
    board = []
    """
  utils = """
    def show(b):
        '''Prints a board.'''
        print(b)


    if __name__ == "__main__":
        from game import draw
        board = [1]
        draw()
    """
  expected = """
    ### 1. `show`
    - Needed by: `draw`
    - Used by: `draw` (stop 3)
    ### 2. `board`
    - Needed by: `draw`
    - Used by: `draw` (stop 3)
    ### 3. `draw`
    - Needed by: `draw`
    - Builds on: `show` (stop 1), `board` (stop 2)
    """
  with_project([("game.py", game), ("utils.py", utils)], () => {
    expect stops_of("draw -l 4") == expected
  })
}

test "a class's own variables aren't taken for globals" with scenarios {
  config = """
    # The seats that are taken.
    row = []


    class Config:
        '''Holds the settings.'''
        with open("club.txt") as f:
            name = f.read()
        for row in ([], []):
            row.append(0)


    if __name__ == "__main__":
        with open("out.txt", "w") as f:
            f.write(Config.name)
    """
  expected = """
    ### 1. `row`
    - Needed by: `row`
    ### 2. `Config`
    - Needed by: `Config`
    """
  with_project([("config.py", config)], () => {
    expect stops_of(each("Config row", "Config row -m")) == expected
  })
}
