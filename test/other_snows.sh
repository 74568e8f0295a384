#!/bin/sh
# Listens to the built page in Powder and Wet.
exec python3 test/built_page.py "other snows"
