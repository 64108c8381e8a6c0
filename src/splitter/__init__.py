"""Searches for the cheapest way to divide an order among quotes.

Start at ../search.py, whose `propose` runs each search. Then read these, in order:

    normalize  turns the job into demands, with a ladder of price tiers for each offer.
    cover      finds the cheapest whole packs for one material.
    bundles    buys a material or a match group from some of the quotes, and remembers the answers.
    split      chooses the deliveries, using the bookkeeping and the lower bound in branching.

That's all that a job without terms needs. With terms, deals takes the place of split:

    terms      prices an order, with its minimum and its delivery discounts.
    deals      chooses the delivery charge to aim for on each quote.
    rebates    bounds what it costs to get there, and steering passes that on to the bundles.
    counts     splits a branch on one line's count of packs.
    table      settles an order from a single quote.
    trim       takes off the spare packs that save nothing.

All of them round by money, and count their steps by work. Changing any `work.spend` changes plans,
as work.py explains.
"""
