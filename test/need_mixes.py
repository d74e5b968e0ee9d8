#!/usr/bin/env python3
"""The mixes of lock_mixes.py, with drawn needs. For a longer search, pass the first and last seeds."""
from lock_mixes import check_mixes

check_mixes(20, has_needs=True)
