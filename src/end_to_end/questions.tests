// Which stops the authors are asked about, and in what words.
import server/scenarios { CommandResult, run_command, write_file }
import /src/main { with_club, with_project }

fn questions_about(feature: Str) -> List<Text> {
  output = run_command("tour club {feature}").stdout
  output.lines().filter(line => line.starts_with("- **Stop")).map(line => Text(line))
}

test "the questions suit each stop, and a documented tour has none" with scenarios {
  with_club(() => {
    write_file("club/b.py", "class Menu: items = Item\nclass Item: menu = Menu\nprint(Menu)")
    text = run_command("tour club b.py").stdout
    expect text.contains("What does `Menu` stand for") and text.contains("Who runs this file")
    expect text.count("Why is it part of a cycle?") == 2

    write_file("club/c.py", "RATE = 2  # in percent")
    expect run_command("tour club RATE").stdout.ends_with("since every stop is documented.\n")
  })
}

test "a banner, a TODO or a comment for a tool doesn't spare the authors a question"
    with scenarios {
  text = """
    # ----------
    # Helpers
    # ----------
    def fee(): return 25


    ### Payments ###
    def pay(): pass


    # TODO: this is wrong for juniors, and
    # has to be rewritten
    def discount(): pass


    # noinspection PyBroadException
    # flake8: noqa
    def refund(): pass
    """
  rest = "for, and what does it take for granted when it's called?"
  with_project([("dues.py", text)], () => {
    expect questions_about("dues.py") == [
      "- **Stop 1** (`dues.py`, lines 1-4): What is `fee` {rest}",
      "- **Stop 2** (`dues.py`, lines 7-8): What is `pay` {rest}",
      "- **Stop 3** (`dues.py`, lines 11-13): What is `discount` {rest}",
      "- **Stop 4** (`dues.py`, lines 16-18): What is `refund` {rest}",
    ]
  })
}

test "one line that explains still documents a definition" with scenarios {
  text = """
    # ==========
    # Fees
    # ==========
    # Says what a member pays each year.
    def fee(): return 25


    # Takes a payment.
    # TODO: check the card, and
    # send a receipt
    def pay(): pass


    # FIXME: too slow
    #
    # Gives juniors half off.
    def discount(): pass


    #
    # Refunds
    #
    def refund(): pass
    """
  rest = "for, and what does it take for granted when it's called?"
  with_project([("dues.py", text)], () => {
    expect questions_about("dues.py")
      == ["- **Stop 4** (`dues.py`, lines 20-23): What is `refund` {rest}"]
  })
}

test "a line of underscores is documentation, and a comment that begins with a sign isn't"
    with scenarios {
  text = """
    # ______
    # Helpers
    # ______
    def fee(): return 25

    RATE = 5  # $ per hour
    """
  expected = """
    # A reading tour of `club`

    This tour has 2 stops in 1 session, with a budget of 120 lines for each session. Read it in order: a stop comes after the stops that it relies on, unless they form a cycle.

    ## Features

    - `dues.py` needs 2 definitions, and the tour has 2. Starts at: `fee` (stop 1), `RATE` (stop 2).

    ## Contents

    - Session 1 (5 lines): `fee`, `RATE`

    ## Session 1 (5 lines)

    ### 1. `fee`

    Function in `dues.py`, lines 1-4.

    - Needed by: `dues.py`

    ```python
    # ______
    # Helpers
    # ______
    def fee(): return 25
    ```

    ### 2. `RATE`

    Variable in `dues.py`, line 6.

    - Needed by: `dues.py`

    ```python
    RATE = 5  # $ per hour
    ```

    ## Questions for the authors

    These stops have no docstring or comment. Ask before the authors leave.

    - **Stop 2** (`dues.py`, line 6): Where does the value of `RATE` come from, and when should it change?
    """
  with_project([("dues.py", text)], () => {
    expect run_command("tour club dues.py") == CommandResult { stdout: expected + "\n" }
  })
}
