#!/usr/bin/env python3
"""Checks how connections end while the server carries on. Shutdowns are in shutdowns.py."""
from support.steady_reader import BLANK_LINE, LONG_LINE, WRONG_VERB, Case, cases_for, check_steady_readers


def main():
    cases = cases_for(WRONG_VERB, BLANK_LINE, LONG_LINE)
    check_steady_readers(cases + [Case(WRONG_VERB, sends_every=1)])


main()
