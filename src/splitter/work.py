"""Counts steps and not seconds, so that a job gets the same plan on every machine."""


class Work:
    def __init__(self, limit: int):
        self.left = limit

        # One search of a hard material's packs mustn't use up the work that the others need.
        self.material_limit = limit // 4

    def spend(self, steps: int):
        self.left -= steps

    def is_used_up(self) -> bool:
        return self.left <= 0
