// These tests run the real main, and the real Python, on a simulated machine. Those here are
// about `starts`, finding files and refusals. The rest are in end_to_end/, and share these helpers.
import server/scenarios { CommandResult, run_command, write_file }

// Runs the scene on a machine that has these files in club/. Each is a name and its text.
pub fn with_project(files: [(Str, Str)], scene: fn()) {
  scenarios.run(main, autostart: false, () => {
    for (name, text) in files { write_file("club/{name}", text) }
    scene()
  })
}

fn refusal(message: Str) -> CommandResult {
  CommandResult { exit_code: 2, stderr: "handover: {message}\n" }
}

// The entries' headings and facts, and any remarks.
pub fn outline(markdown: Str) -> Text {
  markdown.lines()
    .filter(line => ["### ", "- ", "> "].any(mark => line.starts_with(mark)))
    .join("\n")
}

// Tours club/, and returns the outline of the sessions.
pub fn stops_of(arguments: Str) -> Text {
  result = run_command("tour club {arguments}")
  expect result.exit_code == 0 and result.stderr.is_empty()
  sections = result.stdout.split_text("\n## ")
  outline(sections.filter(section => section.starts_with("Session")).join("\n"))
}

const dues = """
  FEE = 20

  def owed(member):
      '''What a member has left to pay.'''
      return FEE - member.paid

  def remind(member):
      print(owed(member))
  """

const app = """
  from dues import owed
  __version__ = '1.0'

  def main():
      print(owed(None))

  if __name__ == '__main__':
      main()
  """

const listed_starts = "reach  start\n    4  app.py:__main__\n    3  dues.py:remind\n"

pub fn with_club(scene: fn()) { with_project([("dues.py", dues), ("app.py", app)], scene) }

test "starts lists what nothing relies on, by how much it reaches" with scenarios {
  with_club(() => {
    expect run_command("starts club") == CommandResult { stdout: listed_starts }
  })
}

test "a cycle that nothing else relies on is a start" with scenarios {
  with_club(() => {
    write_file("club/menu.py", "def up(): down()\ndef down(): up()")
    expect run_command("starts club").stdout
      == listed_starts + "    2  menu.py:up\n    2  menu.py:down\n"
  })
}

test "starts lists a function that its package's __all__ doesn't pass on" with scenarios {
  files = [
    ("app.py", "from lib import *\n\ndef main():\n    return owed(), spare()\n"),
    ("lib/__init__.py", "__all__ = [\"owed\"]\nfrom .dues import owed, spare\n"),
    ("lib/dues.py", "from . import rates\n\ndef owed(): return rates.FEE\n\ndef spare(): pass\n"),
    ("lib/rates.py", "FEE = 5\n"),
    ("env/pyvenv.cfg", ""),
    ("env/tool.py", "def tool(): pass\n"),
  ]
  with_project(files, () => {
    expect run_command("starts club")
      == CommandResult { stdout: "reach  start\n    3  app.py:main\n    1  lib/dues.py:spare\n" }
  })
}

test "hidden, installed and excluded files aren't read" with scenarios {
  with_club(() => {
    for name in [".git/a.py", "env/pyvenv.cfg", "env/lib/a.py", "tests/a.py", "a_old.py", "a.txt"] {
      write_file("club/{name}", "not Python at all")
    }

    expect run_command("starts club -x tests/ --exclude *_old.py")
      == CommandResult { stdout: listed_starts }
  })
}

test "a file that doesn't parse is reported, and the rest are used" with scenarios {
  with_club(() => {
    write_file("club/old.py", "def f(:")
    expect run_command("starts club") == CommandResult {
      exit_code: 1,
      stdout: listed_starts,
      stderr: "handover: skipped old.py: line 1: invalid syntax\n",
    }
  })
}

test "a folder that's missing or has no Python is refused" with scenarios {
  with_club(() => {
    write_file("empty/README", "")
    expect run_command("starts gone") == refusal("gone: no such file or folder")
    expect run_command("starts empty") == refusal("found no Python definitions in empty")
  })
}

test "a wrong feature or size is refused" with scenarios {
  with_club(() => {
    expect run_command("tour club pay")
      == refusal("found no definitions for pay. `handover starts` lists some")
    for arguments in ["", "main --lines 0", "main --stops 0", "main --stops many"] {
      expect run_command("tour club {arguments}") is CommandResult { exit_code: 2, stdout: "", .. }
    }

    most = Int.max_value()
    expect run_command("tour club main --lines {most} --stops {most}").exit_code == 0
  })
}

test "a feature that could be two things, or is a method, says what to choose" with scenarios {
  with_club(() => {
    write_file("club/b.py", "def main(): pass\nclass Member:\n  def pay(self): pass")
    expect run_command("tour club main") == refusal("main could be any of app.py:main, b.py:main")
    expect run_command("tour club Member.pay") == refusal(
      "Member.pay is part of a class, which is read whole. Choose Member, or add --methods"
    )
  })
}

test "a name that two files define is refused" with scenarios {
  with_project([("bot.py", "def main(): pass\n"), ("web.py", "def main(): pass\n")], () => {
    expect run_command("tour club main") == refusal("main could be any of bot.py:main, web.py:main")
  })
}

test "a method of a class that stays whole is refused, even with --methods" with scenarios {
  debug = """
    import sys

    if sys.flags.debug:
        class Trace:
            def dump(self): pass
    """
  with_project([("debug.py", debug)], () => {
    expect run_command("tour club Trace.dump -m")
      == refusal("Trace.dump is part of a class, which is read whole. Choose Trace")
  })
}
