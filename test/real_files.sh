#!/bin/sh
# Runs the built program on what a simulated disk can't show: links, pipes and code with effects.
set -e

mkdir club
cat > club/app.py <<'END'
open("ran", "w")
print("this ran" * 2)
def main():
    pass
END
echo 'SECRET = "outside"' > secret.py
ln -s ../secret.py club/linked.py
ln -s .. club/loop
mkfifo club/pipe.py
before=$(ls -lR club)

status=0
"$PROGRAM" tour club app.py > tour.md 2> errors || status=$?
test "$status" = 1
grep -q '^### 2. `main`$' tour.md
grep -q 'skipped linked.py' errors
grep -q 'skipped pipe.py' errors
test "$(grep -c -e SECRET -e 'this ranthis ran' tour.md)" = 0
test ! -e ran
test "$(ls -lR club)" = "$before"

# The project may be the working folder, which still has a name.
rm club/linked.py club/pipe.py
(cd club && "$PROGRAM" tour . main) > tour.md
grep -q '^# A reading tour of `club`$' tour.md
