"""Counts steps and not seconds, so that a job gets the same plan on every machine."""


class Work:
    def __init__(self, limit: int, material_limit: int):
        self.left = limit
        self.material_limit = material_limit  # For one search of one material's packs.

    def spend(self, steps: int):
        self.left -= steps

    def is_used_up(self) -> bool:
        return self.left <= 0
