#!/bin/sh
# These lines cover the package's code too, so the user's release has to prove its claims again.
# That takes about two minutes the first time. Run this from the project's top.
exec sh test/importer.sh 'must not panic' 'must terminate'
