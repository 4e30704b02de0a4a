// Which definition a top-level loop or block is part of.
import server/scenarios { CommandResult, run_command }
import /src/main { stops_of, with_project }

const database = """
  def connect():
      '''Opens the database.'''
      return open("club.db")


  def owing(db):
      '''Lists those who owe dues.'''
      return db.readlines()
  """

const reminding = """
  from members import connect, owing

  print("Reminding")
  with connect() as db:
      late = owing(db)
      for name in late:
          print(name)
  print("done")
  """

test "a main loop comes after the functions that it calls" with scenarios {
  plain = """
    while True:
        score += 1
        show()
    """
  in_block = """
    try:
        while True:
            score += 1
            show()
    except KeyboardInterrupt:
        print("Bye")
    """
  game = "score = 0\ndef show(): print(score)\n" + each(plain, in_block)
  expected = """
    ### 1. `score`
    - Needed by: `game.py:__main__`
    - Used by: `show` (stop 2), `__main__` (stop 3)
    - Changed by: `__main__` (stop 3)
    ### 2. `show`
    - Needed by: `game.py:__main__`
    - Builds on: `score` (stop 1)
    - Used by: `__main__` (stop 3)
    ### 3. `__main__`
    - Needed by: `game.py:__main__`
    - Builds on: `score` (stop 1), `show` (stop 2)
    """
  with_project([("game.py", game)], () => { expect stops_of("game.py:__main__") == expected })
}

test "a loop that only works out a name defines it, and one that does more changes it"
    with scenarios {
  sums = """
    # What's been paid.
    PAID = 0
    for fee in (10, 25):
        PAID += fee

    # What's still owed.
    OWED = 0
    for fee in (5, 15):
        OWED += fee
        print(fee)

    def report(): return PAID, OWED
    """
  expected = """
    ### 1. `PAID`
    - Needed by: `report`
    - Used by: `report` (stop 3)
    ### 2. `OWED`
    - Needed by: `report`
    - Used by: `report` (stop 3)
    - Changed by: `sums.py:__main__` (line 8)
    ### 3. `report`
    - Needed by: `report`
    - Builds on: `PAID` (stop 1), `OWED` (stop 2)
    """
  with_project([("sums.py", sums)], () => {
    expect stops_of("report") == expected
    expect run_command("tour club PAID").stdout.contains("Variable in `sums.py`, lines 1-4.")
  })
}

test "a script's tour has the work that it does inside a block" with scenarios {
  expected = """
    ### 1. `connect`
    - Needed by: `remind.py:__main__`
    - Used by: `__main__` (stop 3)
    ### 2. `owing`
    - Needed by: `remind.py:__main__`
    - Used by: `__main__` (stop 3)
    ### 3. `__main__`
    - Needed by: `remind.py:__main__`
    - Builds on: `connect` (stop 1), `owing` (stop 2)
    """
  with_project([("members.py", database), ("remind.py", reminding)], () => {
    expect stops_of("remind.py:__main__") == expected
    expect run_command("tour club remind.py:__main__").stdout
      .contains("Top-level code in `remind.py`, lines 3-8.")
  })
}

test "starts lists a block that does work as a script, and one that only assigns as a variable"
    with scenarios {
  printing = """
    from members import connect

    try:
        text = connect().read()
        print(text)
    except OSError:
        print("No database")
    """
  assigning = """
    from members import connect

    with connect() as db:
        VERSION = db.readline()
    """
  files = [
    ("members.py", database),
    ("remind.py", reminding),
    ("report.py", printing),
    ("version.py", assigning),
  ]
  with_project(files, () => {
    expect run_command("starts club").stdout.lines() == [
      "reach  start",
      "    3  remind.py:__main__",
      "    2  report.py:__main__",
      "    2  version.py:VERSION",
    ]
  })
}

test "a script is one start, though one of its blocks reads another's variable" with scenarios {
  nightly = """
    def load(): return []
    def send(row): pass

    with open("a") as f:
        rows = load()
        print(rows)

    with open("b") as f:
        count = len(rows)
        send(count)
    """
  with_project([("nightly.py", nightly)], () => {
    expect run_command("starts club")
      == CommandResult { stdout: "reach  start\n    4  nightly.py:__main__\n" }
  })
}

test "a block joins the table that it fills in, unless its own variable is used" with scenarios {
  tables = """
    def parse(line):
        '''Splits a line in two.'''
        return line.split()


    # The fee for each kind of member.
    FEES = \{}
    with open("fees.txt") as f:
        for line in f:
            key, value = parse(line)
            FEES[key] = value

    # The seats in each boat.
    SEATS = \{}
    with open("boats.txt") as f:
        for line in f:
            key, value = parse(line)
            SEATS[key] = value

    # The sign that goes before a sum.
    with open("currency.txt") as f:
        SIGN = f.read()
        print("Using", SIGN)
    """
  fees = """
    from tables import FEES, SIGN


    def fee(kind):
        '''Says what a member pays.'''
        return SIGN + FEES[kind]
    """
  expected = """
    ### 1. `SIGN`
    - Needed by: `fee`
    - Used by: `fee` (stop 4)
    ### 2. `parse`
    - Needed by: `fee`
    - Used by: `FEES` (stop 3)
    ### 3. `FEES`
    - Needed by: `fee`
    - Builds on: `parse` (stop 2)
    - Used by: `fee` (stop 4)
    ### 4. `fee`
    - Needed by: `fee`
    - Builds on: `SIGN` (stop 1), `FEES` (stop 3)
    """
  with_project([("tables.py", tables), ("dues.py", fees)], () => {
    expect stops_of("fee") == expected
    text = run_command("tour club fee").stdout
    expect text.contains("Variable in `tables.py`, lines 6-11.")
    expect text.contains("Variable in `tables.py`, lines 20-23.")
  })
}
