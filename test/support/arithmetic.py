"""The exact arithmetic behind a plan's cost."""
import math
from fractions import Fraction


def worst_weights(losses, weights, worst):
    """How much each scenario counts toward the average in the worst share."""
    tail = left = sum(weights) * worst
    counts = [0] * len(losses)
    for i in sorted(range(len(losses)), key=lambda i: -losses[i]):
        counts[i] = Fraction(min(weights[i], left), tail)
        left -= min(weights[i], left)
    return counts


def in_cents(amount):
    return Fraction(math.ceil(amount * 100), 100)
