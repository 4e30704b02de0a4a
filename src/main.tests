// These tests run the real main, and the real Python, on a simulated machine.
import server/scenarios { CommandResult, run_command, write_file }

// Runs the scene on a machine that has these files in club/. Each is a name and its text.
pub fn with_project(files: [(Str, Str)], scene: fn()) {
  scenarios.run(main, autostart: false, () => {
    for (name, text) in files { write_file("club/{name}", text) }
    scene()
  })
}

fn refusal(message: Str) -> CommandResult {
  CommandResult { exit_code: 2, stderr: "handover: {message}\n" }
}

// The entries' headings and facts, and any remarks.
pub fn outline(markdown: Str) -> Text {
  markdown.lines()
    .filter(line => ["### ", "- ", "> "].any(mark => line.starts_with(mark)))
    .join("\n")
}

// Tours club/, and returns the outline of the sessions.
pub fn stops_of(arguments: Str) -> Text {
  result = run_command("tour club {arguments}")
  expect result.exit_code == 0 and result.stderr.is_empty()
  sections = result.stdout.split_text("\n## ")
  outline(sections.filter(section => section.starts_with("Session")).join("\n"))
}

const dues = """
  FEE = 20

  def owed(member):
      '''What a member has left to pay.'''
      return FEE - member.paid

  def remind(member):
      print(owed(member))
  """

const app = """
  from dues import owed
  __version__ = '1.0'

  def main():
      print(owed(None))

  if __name__ == '__main__':
      main()
  """

const listed_starts = "reach  start\n    4  app.py:__main__\n    3  dues.py:remind\n"

pub fn with_club(scene: fn()) { with_project([("dues.py", dues), ("app.py", app)], scene) }

test "starts lists what nothing relies on, by how much it reaches" with scenarios {
  with_club(() => {
    expect run_command("starts club") == CommandResult { stdout: listed_starts }
  })
}

test "a cycle that nothing else relies on is a start" with scenarios {
  with_club(() => {
    write_file("club/menu.py", "def up(): down()\ndef down(): up()")
    expect run_command("starts club").stdout
      == listed_starts + "    2  menu.py:up\n    2  menu.py:down\n"
  })
}

test "hidden, installed and excluded files aren't read" with scenarios {
  with_club(() => {
    for name in [".git/a.py", "env/pyvenv.cfg", "env/lib/a.py", "tests/a.py", "a_old.py", "a.txt"] {
      write_file("club/{name}", "not Python at all")
    }

    expect run_command("starts club -x tests/ --exclude *_old.py")
      == CommandResult { stdout: listed_starts }
  })
}

test "a file that doesn't parse is reported, and the rest are used" with scenarios {
  with_club(() => {
    write_file("club/old.py", "def f(:")
    expect run_command("starts club") == CommandResult {
      exit_code: 1,
      stdout: listed_starts,
      stderr: "handover: skipped old.py: line 1: invalid syntax\n",
    }
  })
}

test "a folder that's missing or has no Python is refused" with scenarios {
  with_club(() => {
    write_file("empty/README", "")
    expect run_command("starts gone") == refusal("gone: no such file or folder")
    expect run_command("starts empty") == refusal("found no Python definitions in empty")
  })
}

test "a wrong feature or size is refused" with scenarios {
  with_club(() => {
    expect run_command("tour club pay")
      == refusal("found no definitions for pay. `handover starts` lists some")
    for arguments in ["", "main --lines 0", "main --stops 0", "main --stops many"] {
      expect run_command("tour club {arguments}") is CommandResult { exit_code: 2, stdout: "", .. }
    }

    most = Int.max_value()
    expect run_command("tour club main --lines {most} --stops {most}").exit_code == 0
  })
}

test "a feature that could be two things, or is a method, says what to choose" with scenarios {
  with_club(() => {
    write_file("club/b.py", "def main(): pass\nclass Member:\n  def pay(self): pass")
    expect run_command("tour club main") == refusal("main could be any of app.py:main, b.py:main")
    expect run_command("tour club Member.pay") == refusal(
      "Member.pay is part of a class, which is read whole. Choose Member, or add --methods"
    )
  })
}

test "a file with its folder's name doesn't hide its neighbors" with scenarios {
  files = [
    ("club.py", "def main(): pass"),
    ("dues.py", "def owed(): return 10"),
    ("remind.py", "from club import dues\ndef remind(): return dues.owed()"),
    ("report.py", "import club.dues as dues\ndef report(): return dues.owed()"),
  ]
  expected = """
    ### 1. `owed`
    - Needed by: `remind`, `report`
    - Used by: `remind` (stop 2), `report` (stop 3)
    ### 2. `remind`
    - Needed by: `remind`
    - Builds on: `owed` (stop 1)
    ### 3. `report`
    - Needed by: `report`
    - Builds on: `owed` (stop 1)
    """
  with_project(files, () => { expect stops_of("remind report") == expected })
}

const store = """
  # The open database.
  db = None


  def connect():
      "Opens it."
      global db
      db = open("club.db")


  def members():
      "Reads it."
      return db.read()
  """

test "a stop names what changes it, which adds nothing else to the tour" with scenarios {
  expected = """
    # A reading tour of `club`

    This tour has 2 stops in 1 session, with a budget of 120 lines for each session. Read it in order: a stop comes after the stops that it relies on, unless they form a cycle.

    ## Features

    - `members` needs 2 definitions, and the tour has 2. Starts at: `members` (stop 2).

    ## Contents

    - Session 1 (5 lines): `db`, `members`

    ## Session 1 (5 lines)

    ### 1. `db`

    Variable in `store.py`, lines 1-2.

    - Needed by: `members`
    - Used by: `members` (stop 2)
    - Changed by: `store.py:connect` (line 5)

    ```python
    # The open database.
    db = None
    ```

    ### 2. `members`

    Function in `store.py`, lines 11-13.

    - Needed by: `members`
    - Builds on: `db` (stop 1)

    ```python
    def members():
        "Reads it."
        return db.read()
    ```

    ## Questions for the authors

    There are none, since every stop is documented.
    """
  with_project([("store.py", store)], () => {
    expect run_command("tour club members") == CommandResult { stdout: expected + "\n" }
    expect run_command("starts club").stdout
      == "reach  start\n    2  store.py:connect\n    2  store.py:members\n"
  })
}

test "changers are in order of file and line, and rebinding an import isn't one" with scenarios {
  admin = """
    import store


    def close():
        store.db.close()
        store.db = None
        del store.db


    def enroll(row):
        store.db.session.add(row)
    """
  files = [
    ("admin.py", admin),
    ("copy_of.py", "from store import db\ndef forget():\n  global db\n  db = None"),
    ("tests/fake.py", "import store\ndef fake(): store.db = 1"),
  ]
  expected = """
    ### 1. `db`
    - Needed by: `members`, `connect`
    - Used by: `connect` (stop 2), `members` (stop 3)
    - Changed by: `admin.py:close` (line 4), `connect` (stop 2), `store.py:__main__` (line 16)
    ### 2. `connect`
    - Needed by: `connect`
    - Builds on: `db` (stop 1)
    ### 3. `members`
    - Needed by: `members`
    - Builds on: `db` (stop 1)
    """
  with_project(files, () => {
    write_file("club/store.py", store + "\n\n\nif __name__ == '__main__':\n  db = open('trial.db')")
    expect stops_of("members connect -x tests/") == expected
  })
}

test "a class is changed by others, and not by its own methods or a parameter" with scenarios {
  config = """
    class Config:
        debug = False
        def reset(self): Config.debug = False
    def is_loud(): return Config.debug
    """
  dev = """
    import config as c


    def develop(): c.Config.debug = True
    def rename(Config): Config.debug = True
    """
  expected = """
    ### 1. `Config`
    - Needed by: `is_loud`
    - Used by: `is_loud` (stop 2)
    - Changed by: `dev.py:develop` (line 4)
    ### 2. `is_loud`
    - Needed by: `is_loud`
    - Builds on: `Config` (stop 1)
    """
  with_project([("config.py", config), ("dev.py", dev)], () => {
    expect stops_of("is_loud") == expected
  })
}

test "a table is changed by functions, classes and top-level code" with scenarios {
  web = """
    # The handlers of each page.
    ROUTES = dict()
    ROUTES["home"] = []


    def serve(page):
        "Finds them."
        return ROUTES.get(page)


    def route(page, handler):
        ROUTES[page].append(handler)


    def scratch():
        ROUTES = dict()
        ROUTES["x"] = 1
    """
  admin = """
    from web import ROUTES as table


    class Panel:
        def close(self, page):
            del table[page]


    def count():
        return len(table.keys())


    table.update(admin=[])
    """
  expected = """
    ### 1. `ROUTES`
    - Needed by: `serve`
    - Used by: `serve` (stop 2)
    - Changed by: `admin.py:Panel` (line 4), `admin.py:__main__` (line 13), `web.py:route` (line 11)
    ### 2. `serve`
    - Needed by: `serve`
    - Builds on: `ROUTES` (stop 1)
    """
  with_project([("web.py", web), ("admin.py", admin)], () => {
    expect stops_of("serve") == expected
  })
}

test "a main loop comes after the functions that it calls" with scenarios {
  plain = """
    while True:
        score += 1
        show()
    """
  in_block = """
    try:
        while True:
            score += 1
            show()
    except KeyboardInterrupt:
        print("Bye")
    """
  game = "score = 0\ndef show(): print(score)\n" + each(plain, in_block)
  expected = """
    ### 1. `score`
    - Needed by: `game.py:__main__`
    - Used by: `show` (stop 2), `__main__` (stop 3)
    - Changed by: `__main__` (stop 3)
    ### 2. `show`
    - Needed by: `game.py:__main__`
    - Builds on: `score` (stop 1)
    - Used by: `__main__` (stop 3)
    ### 3. `__main__`
    - Needed by: `game.py:__main__`
    - Builds on: `score` (stop 1), `show` (stop 2)
    """
  with_project([("game.py", game)], () => { expect stops_of("game.py:__main__") == expected })
}

test "a loop that only works out a name defines it, and one that does more changes it"
    with scenarios {
  sums = """
    # What's been paid.
    PAID = 0
    for fee in (10, 25):
        PAID += fee

    # What's still owed.
    OWED = 0
    for fee in (5, 15):
        OWED += fee
        print(fee)

    def report(): return PAID, OWED
    """
  expected = """
    ### 1. `PAID`
    - Needed by: `report`
    - Used by: `report` (stop 3)
    ### 2. `OWED`
    - Needed by: `report`
    - Used by: `report` (stop 3)
    - Changed by: `sums.py:__main__` (line 8)
    ### 3. `report`
    - Needed by: `report`
    - Builds on: `PAID` (stop 1), `OWED` (stop 2)
    """
  with_project([("sums.py", sums)], () => {
    expect stops_of("report") == expected
    expect run_command("tour club PAID").stdout.contains("Variable in `sums.py`, lines 1-4.")
  })
}

const database = """
  def connect():
      '''Opens the database.'''
      return open("club.db")


  def owing(db):
      '''Lists those who owe dues.'''
      return db.readlines()
  """

const reminding = """
  from members import connect, owing

  print("Reminding")
  with connect() as db:
      late = owing(db)
      for name in late:
          print(name)
  print("done")
  """

test "a script's tour has the work that it does inside a block" with scenarios {
  expected = """
    ### 1. `connect`
    - Needed by: `remind.py:__main__`
    - Used by: `__main__` (stop 3)
    ### 2. `owing`
    - Needed by: `remind.py:__main__`
    - Used by: `__main__` (stop 3)
    ### 3. `__main__`
    - Needed by: `remind.py:__main__`
    - Builds on: `connect` (stop 1), `owing` (stop 2)
    """
  with_project([("members.py", database), ("remind.py", reminding)], () => {
    expect stops_of("remind.py:__main__") == expected
    expect run_command("tour club remind.py:__main__").stdout
      .contains("Top-level code in `remind.py`, lines 3-8.")
  })
}

test "starts lists a block that does work as a script, and one that only assigns as a variable"
    with scenarios {
  printing = """
    from members import connect

    try:
        text = connect().read()
        print(text)
    except OSError:
        print("No database")
    """
  assigning = """
    from members import connect

    with connect() as db:
        VERSION = db.readline()
    """
  files = [
    ("members.py", database),
    ("remind.py", reminding),
    ("report.py", printing),
    ("version.py", assigning),
  ]
  with_project(files, () => {
    expect run_command("starts club").stdout.lines() == [
      "reach  start",
      "    3  remind.py:__main__",
      "    2  report.py:__main__",
      "    2  version.py:VERSION",
    ]
  })
}

test "a block joins the table that it fills in, unless its own variable is used" with scenarios {
  tables = """
    def parse(line):
        '''Splits a line in two.'''
        return line.split()


    # The fee for each kind of member.
    FEES = \{}
    with open("fees.txt") as f:
        for line in f:
            key, value = parse(line)
            FEES[key] = value

    # The seats in each boat.
    SEATS = \{}
    with open("boats.txt") as f:
        for line in f:
            key, value = parse(line)
            SEATS[key] = value

    # The sign that goes before a sum.
    with open("currency.txt") as f:
        SIGN = f.read()
        print("Using", SIGN)
    """
  fees = """
    from tables import FEES, SIGN


    def fee(kind):
        '''Says what a member pays.'''
        return SIGN + FEES[kind]
    """
  expected = """
    ### 1. `SIGN`
    - Needed by: `fee`
    - Used by: `fee` (stop 4)
    ### 2. `parse`
    - Needed by: `fee`
    - Used by: `FEES` (stop 3)
    ### 3. `FEES`
    - Needed by: `fee`
    - Builds on: `parse` (stop 2)
    - Used by: `fee` (stop 4)
    ### 4. `fee`
    - Needed by: `fee`
    - Builds on: `SIGN` (stop 1), `FEES` (stop 3)
    """
  with_project([("tables.py", tables), ("dues.py", fees)], () => {
    expect stops_of("fee") == expected
    text = run_command("tour club fee").stdout
    expect text.contains("Variable in `tables.py`, lines 6-11.")
    expect text.contains("Variable in `tables.py`, lines 20-23.")
  })
}

test "a line that fills in a variable is part of it, even with a comprehension in its index"
    with scenarios {
  sheet = """
    import pandas


    def blank():
        '''Gives the value of an empty cell.'''
        return 0


    # What each member has paid.
    df = pandas.read_csv("dues.csv")
    df[[c for c in df if c != "name"]] = blank()


    def report():
        '''Adds up the payments.'''
        return df.sum()
    """
  expected = """
    ### 1. `blank`
    - Needed by: `report`
    - Used by: `df` (stop 2)
    ### 2. `df`
    - Needed by: `report`
    - Builds on: `blank` (stop 1)
    - From other packages: `pandas.read_csv`
    - Used by: `report` (stop 3)
    ### 3. `report`
    - Needed by: `report`
    - Builds on: `df` (stop 2)
    """
  with_project([("dues.py", sheet + each("", "\nc = 1"))], () => {
    expect stops_of("report") == expected
    expect run_command("tour club report").stdout.contains("Variable in `dues.py`, lines 9-11.")
  })
}

test "a star import doesn't drag in another file's trial code" with scenarios {
  game = """
    from utils import *


    def draw():
        '''Draws the game.'''
        show(board)


    # The pieces in play.
    board = []
    """
  utils = """
    def show(b):
        '''Prints a board.'''
        print(b)


    if __name__ == "__main__":
        from game import draw
        board = [1]
        draw()
    """
  expected = """
    ### 1. `show`
    - Needed by: `draw`
    - Used by: `draw` (stop 3)
    ### 2. `board`
    - Needed by: `draw`
    - Used by: `draw` (stop 3)
    ### 3. `draw`
    - Needed by: `draw`
    - Builds on: `show` (stop 1), `board` (stop 2)
    """
  with_project([("game.py", game), ("utils.py", utils)], () => {
    expect stops_of("draw -l 4") == expected
  })
}

test "a class's own variables aren't taken for globals" with scenarios {
  config = """
    # The seats that are taken.
    row = []


    class Config:
        '''Holds the settings.'''
        with open("club.txt") as f:
            name = f.read()
        for row in ([], []):
            row.append(0)


    if __name__ == "__main__":
        with open("out.txt", "w") as f:
            f.write(Config.name)
    """
  expected = """
    ### 1. `row`
    - Needed by: `row`
    ### 2. `Config`
    - Needed by: `Config`
    """
  with_project([("config.py", config)], () => {
    expect stops_of(each("Config row", "Config row -m")) == expected
  })
}

test "a script is one start, though one of its blocks reads another's variable" with scenarios {
  nightly = """
    def load(): return []
    def send(row): pass

    with open("a") as f:
        rows = load()
        print(rows)

    with open("b") as f:
        count = len(rows)
        send(count)
    """
  with_project([("nightly.py", nightly)], () => {
    expect run_command("starts club")
      == CommandResult { stdout: "reach  start\n    4  nightly.py:__main__\n" }
  })
}

test "starts lists a function that its package's __all__ doesn't pass on" with scenarios {
  files = [
    ("app.py", "from lib import *\n\ndef main():\n    return owed(), spare()\n"),
    ("lib/__init__.py", "__all__ = [\"owed\"]\nfrom .dues import owed, spare\n"),
    ("lib/dues.py", "from . import rates\n\ndef owed(): return rates.FEE\n\ndef spare(): pass\n"),
    ("lib/rates.py", "FEE = 5\n"),
    ("env/pyvenv.cfg", ""),
    ("env/tool.py", "def tool(): pass\n"),
  ]
  with_project(files, () => {
    expect run_command("starts club")
      == CommandResult { stdout: "reach  start\n    3  app.py:main\n    1  lib/dues.py:spare\n" }
  })
}

test "a name that two files define is refused" with scenarios {
  with_project([("bot.py", "def main(): pass\n"), ("web.py", "def main(): pass\n")], () => {
    expect run_command("tour club main") == refusal("main could be any of bot.py:main, web.py:main")
  })
}

test "a method of a class that stays whole is refused, even with --methods" with scenarios {
  debug = """
    import sys

    if sys.flags.debug:
        class Trace:
            def dump(self): pass
    """
  with_project([("debug.py", debug)], () => {
    expect run_command("tour club Trace.dump -m")
      == refusal("Trace.dump is part of a class, which is read whole. Choose Trace")
  })
}
