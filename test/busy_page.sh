#!/bin/sh
exec python3 test/rig/built_page.py test/checks/busy_page.js
