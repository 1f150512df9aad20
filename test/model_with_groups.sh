#!/bin/sh
# Compares the built program with the model, on tables that have groups and marks.
exec python3 "$(dirname "$0")/model.py" --groups
