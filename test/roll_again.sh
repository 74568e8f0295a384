#!/bin/sh
exec python3 test/rig/built_page.py test/checks/roll_again.js
