// What a stop lists under "Changed by".
import server/scenarios { CommandResult, run_command, write_file }
import /src/main { stops_of, with_project }

const store = """
  # The open database.
  db = None


  def connect():
      "Opens it."
      global db
      db = open("club.db")


  def members():
      "Reads it."
      return db.read()
  """

test "a stop names what changes it, which adds nothing else to the tour" with scenarios {
  expected = """
    # A reading tour of `club`

    This tour has 2 stops in 1 session, with a budget of 120 lines for each session. Read it in order: a stop comes after the stops that it relies on, unless they form a cycle.

    ## Features

    - `members` needs 2 definitions, and the tour has 2. Starts at: `members` (stop 2).

    ## Contents

    - Session 1 (5 lines): `db`, `members`

    ## Session 1 (5 lines)

    ### 1. `db`

    Variable in `store.py`, lines 1-2.

    - Needed by: `members`
    - Used by: `members` (stop 2)
    - Changed by: `store.py:connect` (line 5)

    ```python
    # The open database.
    db = None
    ```

    ### 2. `members`

    Function in `store.py`, lines 11-13.

    - Needed by: `members`
    - Builds on: `db` (stop 1)

    ```python
    def members():
        "Reads it."
        return db.read()
    ```

    ## Questions for the authors

    There are none, since every stop is documented.
    """
  with_project([("store.py", store)], () => {
    expect run_command("tour club members") == CommandResult { stdout: expected + "\n" }
    expect run_command("starts club").stdout
      == "reach  start\n    2  store.py:connect\n    2  store.py:members\n"
  })
}

test "changers are in order of file and line, and rebinding an import isn't one" with scenarios {
  admin = """
    import store


    def close():
        store.db.close()
        store.db = None
        del store.db


    def enroll(row):
        store.db.session.add(row)
    """
  files = [
    ("admin.py", admin),
    ("copy_of.py", "from store import db\ndef forget():\n  global db\n  db = None"),
    ("tests/fake.py", "import store\ndef fake(): store.db = 1"),
  ]
  expected = """
    ### 1. `db`
    - Needed by: `members`, `connect`
    - Used by: `connect` (stop 2), `members` (stop 3)
    - Changed by: `admin.py:close` (line 4), `connect` (stop 2), `store.py:__main__` (line 16)
    ### 2. `connect`
    - Needed by: `connect`
    - Builds on: `db` (stop 1)
    ### 3. `members`
    - Needed by: `members`
    - Builds on: `db` (stop 1)
    """
  with_project(files, () => {
    write_file("club/store.py", store + "\n\n\nif __name__ == '__main__':\n  db = open('trial.db')")
    expect stops_of("members connect -x tests/") == expected
  })
}

test "a class is changed by others, and not by its own methods or a parameter" with scenarios {
  config = """
    class Config:
        debug = False
        def reset(self): Config.debug = False
    def is_loud(): return Config.debug
    """
  dev = """
    import config as c


    def develop(): c.Config.debug = True
    def rename(Config): Config.debug = True
    """
  expected = """
    ### 1. `Config`
    - Needed by: `is_loud`
    - Used by: `is_loud` (stop 2)
    - Changed by: `dev.py:develop` (line 4)
    ### 2. `is_loud`
    - Needed by: `is_loud`
    - Builds on: `Config` (stop 1)
    """
  with_project([("config.py", config), ("dev.py", dev)], () => {
    expect stops_of("is_loud") == expected
  })
}

test "a table is changed by functions, classes and top-level code" with scenarios {
  web = """
    # The handlers of each page.
    ROUTES = dict()
    ROUTES["home"] = []


    def serve(page):
        "Finds them."
        return ROUTES.get(page)


    def route(page, handler):
        ROUTES[page].append(handler)


    def scratch():
        ROUTES = dict()
        ROUTES["x"] = 1
    """
  admin = """
    from web import ROUTES as table


    class Panel:
        def close(self, page):
            del table[page]


    def count():
        return len(table.keys())


    table.update(admin=[])
    """
  expected = """
    ### 1. `ROUTES`
    - Needed by: `serve`
    - Used by: `serve` (stop 2)
    - Changed by: `admin.py:Panel` (line 4), `admin.py:__main__` (line 13), `web.py:route` (line 11)
    ### 2. `serve`
    - Needed by: `serve`
    - Builds on: `ROUTES` (stop 1)
    """
  with_project([("web.py", web), ("admin.py", admin)], () => {
    expect stops_of("serve") == expected
  })
}
