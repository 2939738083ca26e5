#!/bin/sh
# Runs the built program, $PROGRAM, on a real disk.
set -eu

"$PROGRAM" shoot log 12 1 1 cup=left > /dev/null
"$PROGRAM" shoot show 12 > out
diff - out <<'END'
take  line  prop  hold
1     1     cup   left
END
