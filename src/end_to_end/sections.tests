// What a tour has in it: sessions, stops, remarks, and what it left out.
import server/scenarios { CommandResult, run_command, write_file }
import /src/main { with_club, with_project }

test "a tour has sessions, excerpts, questions and what it left out" with scenarios {
  expected = """
    # A reading tour of `club`

    This tour has 3 stops in 2 sessions, with a budget of 4 lines for each session. Read it in order: a stop comes after the stops that it relies on, unless they form a cycle.

    ## Features

    - `show` needs 3 definitions, and the tour has 3. Starts at: `main` (stop 3).
    - `remind` needs 3 definitions, and the tour has 2. Starts outside the tour at: `dues.py:remind` (line 7).

    ## Contents

    - Session 1 (4 lines): `FEE`, `owed`
    - Session 2 (2 lines): `main`

    ## Session 1 (4 lines)

    ### 1. `FEE`

    Variable in `dues.py`, line 1.

    - Needed by: `show`, `remind`
    - Used by: `owed` (stop 2)

    ```python
    FEE = 20
    ```

    ### 2. `owed`

    Function in `dues.py`, lines 3-5.

    - Needed by: `show`, `remind`
    - Builds on: `FEE` (stop 1)
    - Used by: `main` (stop 3)

    ```python
    def owed(member):
        '''What a member has left to pay.'''
        return FEE - member.paid
    ```

    ## Session 2 (2 lines)

    ### 3. `main`

    Function in `app.py`, lines 4-5.

    - Needed by: `show`
    - Builds on: `owed` (stop 2)

    ```python
    def main():
        print(owed(None))
    ```

    ## Questions for the authors

    These stops have no docstring or comment. Ask before the authors leave.

    - **Stop 1** (`dues.py`, line 1): Where does the value of `FEE` come from, and when should it change? What could go wrong in `owed` if it changed?
    - **Stop 3** (`app.py`, lines 4-5): What is `main` for, and what does it take for granted when it's called?

    ## Left out

    The features need these too. The most important come first.

    - `dues.py:remind` (line 7), needed by 1 feature
    """
  with_club(() => {
    expect run_command("tour club show=main remind --stops 3 --lines 4")
      == CommandResult { stdout: expected + "\n" }
  })
}

test "a stop names each kind of dependency that the tour doesn't show" with scenarios {
  with_club(() => {
    write_file("club/old.py", "def f(:")
    write_file("club/b.py", "import dues, json, old\ndef save(): json.dump(dues.FEE, old.f)")
    result = run_command("tour club save --stops 1")
    expect result.exit_code == 1
    expect result.stdout.contains("- Relies on, but left out: `dues.py:FEE` (line 1)\n")
    expect result.stdout.contains("- From other packages: `json.dump`\n")
    expect result.stdout.contains("- Couldn't be traced: `old.py:f`\n")
    expect result.stdout.ends_with("- `old.py`: `line 1: invalid syntax`\n")
  })
}

test "a tour ends with the files that couldn't be read" with scenarios {
  reminder = """
    from old import owed

    def remind():
        "Mails the debtors."
        return owed()
    """
  expected = """
    # A reading tour of `club`

    This tour has 1 stop in 1 session, with a budget of 120 lines for each session. Read it in order: a stop comes after the stops that it relies on, unless they form a cycle.

    ## Features

    - `remind` needs 1 definition, and the tour has 1. Starts at: `remind` (stop 1).

    ## Contents

    - Session 1 (3 lines): `remind`

    ## Session 1 (3 lines)

    ### 1. `remind`

    Function in `dues.py`, lines 3-5.

    - Needed by: `remind`
    - Couldn't be traced: `old.py:owed`

    ```python
    def remind():
        "Mails the debtors."
        return owed()
    ```

    ## Questions for the authors

    There are none, since every stop is documented.

    ## Files that couldn't be read

    The tour knows nothing of what's in these.

    - `old.py`: `line 2: invalid syntax`
    """
  with_project([("dues.py", reminder), ("old.py", "\ndef owed(:\n")], () => {
    expect run_command("tour club remind") == CommandResult {
      exit_code: 1,
      stdout: expected + "\n",
      stderr: "handover: skipped old.py: line 2: invalid syntax\n",
    }
  })
}

test "a cycle has a session of its own, with its remarks and its question" with scenarios {
  menu = """
    LOW, HIGH = 1, 9  # The choices.

    def menu():
        "Shows the choices."
        ask(LOW, HIGH)

    def ask(low, high):
        menu()
    """
  expected = """
    # A reading tour of `club`

    This tour has 3 stops in 2 sessions, with a budget of 3 lines for each session. Read it in order: a stop comes after the stops that it relies on, unless they form a cycle.

    ## Features

    - `menu` needs 3 definitions, and the tour has 3. Starts at: `menu` (stop 3).

    ## Contents

    - Session 1 (1 line): `LOW`
    - Session 2 (5 lines): `ask`, `menu`

    ## Session 1 (1 line)

    ### 1. `LOW`

    Variable in `menu.py`, line 1.

    - Also defines: `HIGH`
    - Needed by: `menu`
    - Used by: `menu` (stop 3)

    ```python
    LOW, HIGH = 1, 9  # The choices.
    ```

    ## Session 2 (5 lines)

    > This session is over the budget, because it's one cycle and can't be divided.

    > Stops 2 to 3 form a cycle, so read them together.

    ### 2. `ask`

    Function in `menu.py`, lines 7-8.

    - Needed by: `menu`
    - Looks ahead to: `menu` (stop 3)
    - Used by: `menu` (stop 3)

    ```python
    def ask(low, high):
        menu()
    ```

    ### 3. `menu`

    Function in `menu.py`, lines 3-5.

    - Needed by: `menu`
    - Builds on: `LOW` (stop 1), `ask` (stop 2)
    - Used by: `ask` (stop 2)

    ```python
    def menu():
        "Shows the choices."
        ask(LOW, HIGH)
    ```

    ## Questions for the authors

    These stops have no docstring or comment. Ask before the authors leave.

    - **Stop 2** (`menu.py`, lines 7-8): What is `ask` for, and what does it take for granted when it's called? What could go wrong in `menu` if it changed? Why is it part of a cycle?
    """
  with_project([("menu.py", menu)], () => {
    expect run_command("tour club menu -l 3") == CommandResult { stdout: expected + "\n" }
  })
}

test "a cycle is pointed out, and so is a session that it takes over the budget" with scenarios {
  with_club(() => {
    write_file("club/menu.py", "def up(): down()\ndef down(): up()")
    text = run_command("tour club up --lines 1").stdout
    expect text.contains("(2 lines)\n\n> This session is over the budget, because it's one cycle")
    expect text.contains("> Stops 1 to 2 form a cycle")
      and text.contains("Looks ahead to: `up` (stop 2)")
    expect not run_command("tour club up --lines 2").stdout.contains("over the budget")
  })
}

test "one long definition takes its session over the budget, and no other" with scenarios {
  with_club(() => {
    text = run_command("tour club remind --lines 2").stdout
    expect text.contains(
      "(3 lines)\n\n> This session is over the budget, because it's one definition"
    )
    expect text.count("over the budget") == 1
  })
}
