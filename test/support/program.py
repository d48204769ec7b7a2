"""Runs the built program, $PROGRAM, and splits its report into tables."""
import json
import os
import re
import subprocess
from dataclasses import dataclass
from fractions import Fraction


@dataclass
class Options:
    """The program's options. Percentages are text, so that they stay exact."""

    rounds: int | None = None
    time_limit: str = "10m"
    tolerance: str = "0.01"
    caution: str = "50"
    worst: str = "10"

    def arguments(self):
        limits = ["--time-limit", self.time_limit, "--tolerance", self.tolerance]
        risk = ["--caution", self.caution, "--worst", self.worst]
        return limits + risk + ([] if self.rounds is None else ["--rounds", str(self.rounds)])


def run(problem, options, most_seconds):
    command = [os.environ["PROGRAM"], "-", "--deliveries", *options.arguments()]
    return subprocess.run(command, input=json.dumps(problem), capture_output=True, text=True, timeout=most_seconds)


@dataclass
class Report:
    """Each table is a list of rows of cells, without its title or its headings."""

    headline: str
    depots: list
    to_do: list | None  # lines, if the report has them
    scenarios: list
    costs: list
    bounds: list
    deliveries: list  # a table for each scenario


def parse_report(text, has_orders):
    headline, *sections = text.split("\n\n")
    tables = [[re.split("  +", line) for line in section.splitlines()[1:]] for section in sections]
    to_do = [line for line, in tables.pop(1)] if has_orders else None
    depots, scenarios, costs, bounds, *deliveries = tables
    return Report(headline, depots[1:], to_do, scenarios[1:], costs, bounds, deliveries)


def number(cell):
    return Fraction(cell.replace(",", "").rstrip("%"))
