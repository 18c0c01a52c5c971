# Quayside Stockpile Planner

A page for planning heaps of bulk cargo on a quay, as SPEC.md describes. It's written in Stet, whose pages are experimental.

    stet run --watch    # serves the page
    stet test           # checks the code and runs its tests
