// These tests run the real main, and the real Python, on a simulated machine.
import server/scenarios { CommandResult, run_command, write_file }

const dues = """
  FEE = 20

  def owed(member):
      '''What a member has left to pay.'''
      return FEE - member.paid

  def remind(member):
      print(owed(member))
  """

const app = """
  from dues import owed
  __version__ = '1.0'

  def main():
      print(owed(None))

  if __name__ == '__main__':
      main()
  """

const listed_starts = "reach  start\n    4  app.py:__main__\n    3  dues.py:remind\n"

fn with_club(scene: fn()) {
  scenarios.run(
    main,
    autostart: false,
    files: [("club/dues.py", dues), ("club/app.py", app)],
    scene,
  )
}

test "starts lists what nothing relies on, by how much it reaches" with scenarios {
  with_club(() => {
    expect run_command("starts club") == CommandResult { stdout: listed_starts }
  })
}

test "a cycle that nothing else relies on is a start" with scenarios {
  with_club(() => {
    write_file("club/menu.py", "def up(): down()\ndef down(): up()")
    expect run_command("starts club").stdout
      == listed_starts + "    2  menu.py:up\n    2  menu.py:down\n"
  })
}

test "hidden, installed and excluded files aren't read" with scenarios {
  with_club(() => {
    for name in [".git/a.py", "env/pyvenv.cfg", "env/lib/a.py", "tests/a.py", "a_old.py", "a.txt"] {
      write_file("club/{name}", "not Python at all")
    }

    expect run_command("starts club -x tests/ --exclude *_old.py")
      == CommandResult { stdout: listed_starts }
  })
}

test "a file that doesn't parse is reported, and the rest are used" with scenarios {
  with_club(() => {
    write_file("club/old.py", "def f(:")
    expect run_command("starts club") == CommandResult {
      exit_code: 1,
      stdout: listed_starts,
      stderr: "handover: skipped old.py: line 1: invalid syntax\n",
    }
  })
}

fn refusal(message: Str) -> CommandResult {
  CommandResult { exit_code: 2, stderr: "handover: {message}\n" }
}

test "a folder that's missing or has no Python is refused" with scenarios {
  with_club(() => {
    write_file("empty/README", "")
    expect run_command("starts gone") == refusal("gone: no such file or folder")
    expect run_command("starts empty") == refusal("found no Python definitions in empty")
  })
}
