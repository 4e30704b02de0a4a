import ./python { Python }

const club: List<Text> = [
  "run.py",
  "club.py",
  "club/__init__.py",
  "club/dues.py",
  "club/json.py",
  "club/redis.py",
  "club/mail/send.py",
  "email/welcome.py",
  "scripts/backup.py",
  "scripts/run.py",
  "src/shop/__init__.py",
  "tests/club/test_dues.py",
]

fn located(files: [Text], importer: Str, statement: Str) -> Text {
  (_, source) = Python.parse(statement, splits_classes: false).imports[0]
  Layout("project", files).locate(importer, source) else "outside"
}

fn in_club(importer: Str, statement: Str) -> Text { located(club, importer, statement) }

test in_club {
  "run.py", "from club.dues import owed"         => "club/dues"
  "run.py", "from club.gone import owed"         => "club/gone"
  "run.py", "from scripts.backup import save"    => "scripts/backup"
  "run.py", "from scripts.gone import save"      => "outside"
  "run.py", "import shop"                        => "src/shop"
  "run.py", "import flask"                       => "outside"
  "run.py", "import email"                       => "outside"
  "scripts/backup.py", "import run"              => "scripts/run"
  "tests/club/test_dues.py", "import club"       => "club"
  "club/dues.py", "import json"                  => "outside"
  "club/json.py", "import dues"                  => "club/dues"
  "club/redis.py", "import redis"                => "outside"
  "club/__init__.py", "import club"              => "club"
  "club/__init__.py", "from . import dues"       => "club"
  "club/mail/send.py", "from ..dues import owed" => "club/dues"
  "club/dues.py", "from .. import run"           => ""
  "club/dues.py", "from ... import run"          => "outside"
}

test "the project's own folder may be the package" {
  expect located(["__init__.py", "a.py", "b.py"], "a.py", "from project.b import c") == "b"
  expect located(["a.py", "b.py"], "a.py", "from project.b import c") == "b"
}

test "a project that's a package keeps its name, even if the standard library has it too" {
  (_, source) = Python.parse("from calendar.events import add", splits_classes: false).imports[0]
  expect Layout("calendar", ["__init__.py", "events.py"]).locate("__init__.py", source) == "events"
  expect Layout("calendar", ["app.py", "events.py"]).locate("app.py", source) is none
}

test "a package is preferred to a file of the same name" (is_reversed: Bool) {
  layout = Layout("project", if is_reversed { club.reversed() } else { club })
  expect layout.file_of("club") == "club/__init__.py"
  expect layout.file_of("club/mail") is none
  expect layout.submodule("club", "mail") == "club/mail"
  expect layout.submodule("club", "gone") is none
}

test "an import that only one place can satisfy leads there" {
  (statement, module) = each(
    ("from club.mail.send import post", "club/mail/send"),
    ("from club.mail import send", "club/mail"),
    ("import club.mail.send", "club"),
    ("import club.mail", "club"),
  )
  folder = each("club", "club/admin", "tests", "tests/unit")
  namesake = each("club.py", "club/other.py", "club/other/mail/send.py")
  root = each("", "src/")
  importer = "{folder}/user.py"
  files: List<Text> = [importer, "{folder}/{namesake}", "{root}club/mail/send.py"]
  expect located(files, importer, statement) == root + module
}
