"""Counts steps and not seconds, so that a job gets the same plan on every machine.

The count decides where a search stops, and when it moves on to its next stage. So adding, removing
or changing a call of `spend` changes the plans and the floors of jobs that reach a limit, even if
the tests still pass. test/work.py checks that the steps keep up with the work that's really done.
"""


class Work:
    def __init__(self, limit: int):
        self.left = limit

        # The most that one search of a material's packs may spend, in each round. It starts low,
        # since a hard material's last cents mustn't take the work that could save a delivery.
        self.material_limits = min(limit // 256, 20_000), limit // 32, limit // 4
        self.material_limit = self.material_limits[0]

    def spend(self, steps: int):
        self.left -= steps

    def is_used_up(self) -> bool:
        return self.left <= 0
