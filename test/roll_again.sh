#!/bin/sh
# Listens to the built page as a ball is rolled again.
exec python3 test/built_page.py "roll again"
