// Tours with --show-starts.
import server/scenarios { CommandResult, run_command, write_file }
import /src/main { outline, with_project }

// Returns the entries that --show-starts adds to a tour, which mustn't differ in any other way.
fn shown_starts(arguments: Str) -> Text {
  result = run_command("tour club {arguments} --show-starts")
  opening = "## Where the features start\n\n"
    + "These starts aren't stops. Read them after the last session.\n\n"
  questions = "## Questions for the authors"
  (before, some(rest)) = result.stdout.cut_text(opening) else panic("no start is shown")
  (entries, some(after)) = rest.cut_text("\n\n" + questions) else panic("no questions follow")
  expect result.exit_code == 0 and result.stderr.is_empty()
  expect run_command("tour club {arguments}").stdout == "{before}{questions}{after}"
  entries
}

const roll = """
  # Everyone who has joined, by name.
  MEMBERS = \{}


  def find(name):
      '''Looks a member up.'''
      return MEMBERS[name]
  """

const bookings = """
  from members import find

  FEE = 5


  def book(name, boat):
      find(name)["owes"] += FEE
      return boat
  """

const reminders = """
  import smtplib

  from members import find


  def remind(name):
      '''Mails a member what they owe.'''
      smtplib.SMTP().send_message(find(name))
  """

fn with_bookings(scene: fn()) {
  with_project([("members.py", roll), ("boats.py", bookings), ("dues.py", reminders)], scene)
}

test "the starts that aren't stops are shown between the sessions and the questions"
    with scenarios {
  expected = """
    # A reading tour of `club`

    This tour has 2 stops in 1 session, with a budget of 120 lines for each session. Read it in order: a stop comes after the stops that it relies on, unless they form a cycle.

    ## Features

    - `remind` needs 3 definitions, and the tour has 2. Starts outside the tour at: `dues.py:remind` (line 6).
    - `booking` needs 4 definitions, and the tour has 2. Starts outside the tour at: `boats.py:book` (line 6).

    ## Contents

    - Session 1 (5 lines): `MEMBERS`, `find`

    ## Session 1 (5 lines)

    ### 1. `MEMBERS`

    Variable in `members.py`, lines 1-2.

    - Needed by: `remind`, `booking`
    - Used by: `find` (stop 2)

    ```python
    # Everyone who has joined, by name.
    MEMBERS = \{}
    ```

    ### 2. `find`

    Function in `members.py`, lines 5-7.

    - Needed by: `remind`, `booking`
    - Builds on: `MEMBERS` (stop 1)

    ```python
    def find(name):
        '''Looks a member up.'''
        return MEMBERS[name]
    ```

    ## Where the features start

    These starts aren't stops. Read them after the last session.

    ### `remind` starts at `remind`

    Function in `dues.py`, lines 6-8.

    - Needed by: `remind`
    - Builds on: `find` (stop 2)
    - From other packages: `smtplib.SMTP`

    ```python
    def remind(name):
        '''Mails a member what they owe.'''
        smtplib.SMTP().send_message(find(name))
    ```

    ### `booking` starts at `book`

    Function in `boats.py`, lines 6-8.

    - Needed by: `booking`
    - Builds on: `find` (stop 2)
    - Relies on, but left out: `boats.py:FEE` (line 3)

    ```python
    def book(name, boat):
        find(name)["owes"] += FEE
        return boat
    ```

    ## Questions for the authors

    There are none, since every stop is documented.

    ## Left out

    The features need these too. The most important come first.

    - `boats.py:book` (line 6), needed by 1 feature
    - `dues.py:remind` (line 6), needed by 1 feature
    - `boats.py:FEE` (line 3), needed by 1 feature
    """
  with_bookings(() => {
    expect run_command("tour club remind booking=book -s 2 --show-starts")
      == CommandResult { stdout: expected + "\n" }
  })
}

test "if every start is a stop, there's no section for them" with scenarios {
  with_bookings(() => {
    plain = run_command("tour club remind booking=book").stdout
    expect plain.contains("Starts at: `remind` (stop 5).\n")
      and plain.contains("Starts at: `book` (stop 4).\n")
    expect run_command("tour club remind booking=book --show-starts")
      == CommandResult { stdout: plain }
  })
}

test "starts refuses --show-starts" with scenarios {
  with_bookings(() => {
    result = run_command(each("starts club --show-starts", "--show-starts starts club"))
    expect result is CommandResult { exit_code: 2, stdout: "", .. }
    expect result.stderr.contains("--show-starts")
  })
}

test "a feature's starts are shown in the order that it names them" with scenarios {
  admin = """
    def price(hours):
        '''What a booking costs.'''
        return hours * 5


    RATES = \{"adult": 5}


    def wipe():
        print("Gone")


    RATES["child"] = 2


    def discount():
        RATES["adult"] -= 1
    """
  expected = """
    ### `admin` starts at `wipe`

    Function in `admin.py`, lines 9-10.

    - Needed by: `admin`

    ```python
    def wipe():
        print("Gone")
    ```

    ### `admin` starts at `RATES`

    Variable in `admin.py`, line 6, line 13.

    - Needed by: `admin`
    - Changed by: `admin.py:discount` (line 16)

    ```python
    RATES = \{"adult": 5}
    ```

    ```python
    RATES["child"] = 2
    ```
    """
  with_project([("admin.py", admin)], () => {
    expect shown_starts("admin=wipe admin=RATES admin=price -s 1") == expected
  })
}

test "a class and its methods are shown as starts, and are still left out" with scenarios {
  boats = """
    # The club's name.
    CLUB = "Oars"


    class Boat:
        '''One of the club's boats.'''
        owner = CLUB

        def label(self):
            return CLUB.upper()


    def greet():
        print(CLUB)
    """
  expected = """
    ### `Boat` starts at `Boat`

    Class in `boats.py`, lines 5-7.

    - Needed by: `Boat`
    - Builds on: `CLUB` (stop 1)
    - Methods left out: `boats.py:Boat.label` (line 9)

    ```python
    class Boat:
        '''One of the club's boats.'''
        owner = CLUB
    ```

    ### `Boat` starts at `Boat.label`

    Method in `boats.py`, lines 9-10.

    - Needed by: `Boat`
    - Builds on: `CLUB` (stop 1)
    - Relies on, but left out: `boats.py:Boat` (line 5)

    ```python
        def label(self):
            return CLUB.upper()
    ```

    ### `greet` starts at `greet`

    Function in `boats.py`, lines 13-14.

    - Needed by: `greet`
    - Builds on: `CLUB` (stop 1)

    ```python
    def greet():
        print(CLUB)
    ```
    """
  with_project([("boats.py", boats)], () => {
    expect shown_starts("Boat greet -m -s 1") == expected
  })
}

test "a start that's shown may be over the budget, and builds on any session" with scenarios {
  nightly = """
    from members import MEMBERS, find

    if __name__ == "__main__":
        for name in MEMBERS:
            print(find(name))
        MEMBERS.clear()
        backup()
    """
  expected = """
    ### `nightly` starts at `__main__`

    Top-level code in `nightly.py`, lines 3-7.

    - Needed by: `nightly`
    - Builds on: `MEMBERS` (stop 1), `find` (stop 2)
    - Couldn't be traced: `backup`

    ```python
    if __name__ == "__main__":
        for name in MEMBERS:
            print(find(name))
        MEMBERS.clear()
        backup()
    ```
    """
  with_bookings(() => {
    write_file("club/nightly.py", nightly)
    expect shown_starts("nightly=nightly.py find -s 2 -l 3") == expected
  })
}

test "a start that two features share is shown once, under the first" with scenarios {
  expected = """
    ### `booking` starts at `book`
    - Needed by: `booking`, `mail`
    - Builds on: `find` (stop 2)
    - Relies on, but left out: `boats.py:FEE` (line 3)
    ### `mail` starts at `remind`
    - Needed by: `mail`
    - Builds on: `find` (stop 2)
    - From other packages: `smtplib.SMTP`
    """
  with_bookings(() => {
    shown = shown_starts("booking=book mail=book mail=remind mail=dues.py find -s 2")
    expect outline(shown) == expected
    expect shown.count("def book(") == 1 and shown.count("def remind(") == 1
  })
}

test "only real stops use a start that's shown, and it never looks ahead" with scenarios {
  menu = """
    def main(): up()
    def up(): down()
    def down(): up(HIGH)
    def top(): main()
    def show(): main()
    LOW, HIGH = 1, 9
    """
  expected = """
    ### `menu` starts at `up`
    - Needed by: `menu`
    - Relies on, but left out: `menu.py:down` (line 3)
    - Used by: `main` (stop 1)
    ### `menu` starts at `down`
    - Needed by: `menu`
    - Relies on, but left out: `menu.py:up` (line 2), `menu.py:LOW` (line 6)
    ### `menu` starts at `top`
    - Needed by: `menu`
    - Builds on: `main` (stop 1)
    ### `menu` starts at `show`
    - Needed by: `menu`
    - Builds on: `main` (stop 1)
    ### `menu` starts at `LOW`
    - Also defines: `HIGH`
    - Needed by: `menu`
    """
  with_project([("menu.py", menu)], () => {
    expect outline(shown_starts("menu=menu.py -s 1")) == expected
  })
}
