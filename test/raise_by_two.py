#!/usr/bin/env python3
"""Checks in a minute what `--raise 2` does for 5,000 students, against a known figure."""
from harness import odds, write_term
from make_term import make_term

write_term("term", *make_term(5000))

# Two more places in each section cut those who miss a required course from 326.46.
summary = odds("report", "term", "--raise", 2, timeout=60).splitlines()
assert summary[2].endswith("on average: 180.62"), summary[:4]
