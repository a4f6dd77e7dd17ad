#!/bin/sh
# Runs test/many_accepted.py with fifty fired burns, which takes three minutes.
exec "$(dirname "$0")/../test/many_accepted.py" 50
