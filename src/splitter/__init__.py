"""Searches for the cheapest way to divide an order among quotes."""
