#!/bin/sh
# Tries the built program, $PROGRAM, in an empty folder.
set -eu

echo '{"loggers": [{"name": "a", "command": ["true"]}]}' > ring.json
[ "$("$PROGRAM" check .)" = a ]
