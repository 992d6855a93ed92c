"""The color arithmetic and the rules that large.py checks a report against, under the example's
conditions. They're written separately from the program's, and must stay so."""
import functools
import math

from harness import EXAMPLE

CONDITIONS = {
    f"{eye['name']} in {lamp['name']}":
        tuple(tuple(map(tuple, kind["matrix"])) for kind in (lamp, eye))
    for eye in EXAMPLE["vision"]
    for lamp in EXAMPLE["lighting"]
}
TO_CONES = [
    [0.4122214708, 0.5363325363, 0.0514459929],
    [0.2119034982, 0.6806995451, 0.1073969566],
    [0.0883024619, 0.2817188376, 0.6299787005],
]
TO_OKLAB = [
    [0.2104542553, 0.7936177850, -0.0040720468],
    [1.9779984951, -2.4285922050, 0.4505937099],
    [0.0259040371, 0.7827717662, -0.8086757660],
]


def apply(matrix, vector):
    return [sum(a * b for a, b in zip(row, vector)) for row in matrix]


@functools.cache
def look(color, matrices):
    levels = [byte / 255 for byte in bytes.fromhex(color[1:])]
    light = [x / 12.92 if x <= 0.04045 else ((x + 0.055) / 1.055) ** 2.4 for x in levels]
    for matrix in matrices:
        light = apply(matrix, light)
    cones = apply(TO_CONES, [min(max(x, 0), 1) for x in light])
    return [round(x * 10_000) for x in apply(TO_OKLAB, [x ** (1 / 3) for x in cones])]


def distance(first, second, matrices=()):
    gaps = [a - b for a, b in zip(look(first, matrices), look(second, matrices))]
    return math.isqrt(sum(gap * gap for gap in gaps)) / 100


def failures(colors, pairs, threshold):
    found = []
    for first, second in pairs:
        apart = {name: distance(colors[first], colors[second], matrices)
                 for name, matrices in CONDITIONS.items()}
        worst = min(apart, key=apart.get)
        if apart[worst] < threshold:
            found.append((first, second, f"{apart[worst]:.2f}", worst))
    return found


def worsened(designed, unresolved, threshold):
    """Returns the report's rows for the pairs that are made worse, without their padding."""
    newly, already = [], []
    for first, second, now, _ in unresolved:
        was = min(distance(designed[first], designed[second], matrices)
                  for matrices in CONDITIONS.values())
        if float(now) < was:
            row = f"{first} / {second} {was:.2f} as designed {now} as proposed"
            if was < threshold:
                already.append(f"{row} already failing")
            else:
                newly.append(f"{row} newly failing")
    return newly + already


@functools.cache
def least_distance(first, second):
    return min(distance(first, second, matrices) for matrices in CONDITIONS.values())


def spare_group(name, designed, proposed, floors):
    """Returns repainted colors that could all go back with this one, if there are any, and leave
    each pair in `floors` at least that far apart."""
    group = {name}
    while True:
        colors = proposed | {member: designed[member] for member in group}
        broken = [(a, b) for (a, b), floor in floors.items()
                  if (a in group or b in group) and least_distance(colors[a], colors[b]) < floor]
        if not broken:
            return group
        if any(colors[a] == designed[a] and colors[b] == designed[b] for a, b in broken):
            return None
        group.update(*broken)


def labels_for(names, unresolved, locked, bare):
    """Returns the colors that need a label. Each has a turn to go without, bare ones first."""
    partners = {name: set() for name in names}
    for first, second, _, _ in unresolved:
        partners[first].add(second)
        partners[second].add(first)
    plain = set()
    for name in sorted(names, key=lambda n: (n not in bare, len(partners[n]), n not in locked)):
        if not partners[name] & plain and (name in bare or not partners[name] & bare):
            plain.add(name)
    return [name for name in names if name not in plain]


def bare_reason(name, unresolved, bare):
    """Returns what follows a color's name on the list of labels."""
    if name not in bare:
        return ""
    others = sorted({other for row in unresolved if name in row[:2] for other in row[:2]}
                    & bare - {name})
    return f" (bare, but so {'is' if len(others) == 1 else 'are'} {', '.join(others)})"
