#!/bin/sh
# Listens to the built page's warm-up.
exec python3 test/built_page.py warm-up
