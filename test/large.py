#!/usr/bin/env python3
"""Runs the built program, $PROGRAM, on large made-up registers whose true people are known.

An argument sets the number of families.
"""
import csv
import datetime
import os
import random
import re
import subprocess
import sys

COLUMNS = "id given_name family_name sex birth_date birthplace mother father".split()
rng = random.Random(1)


def made_up_names(count):
    def name():
        return "".join(rng.choice("bdfghklmnprstv") + rng.choice("aeiou") for _ in range(3))

    return [name().title() for _ in range(count)]


GIVEN, FAMILY, PLACES = made_up_names(300), made_up_names(2000), made_up_names(30)


def child_of(family_name):
    date = datetime.date(2015, 1, 1) + datetime.timedelta(rng.randrange(3650))
    mother = f"{rng.choice(GIVEN)} {rng.choice(FAMILY)}"
    father = f"{rng.choice(GIVEN)} {family_name}"
    return [rng.choice(GIVEN), family_name, rng.choice("FM"), str(date), rng.choice(PLACES), mother, father]


def family():
    """A child, who may have a twin, and a cousin of the same name who was born the same day."""
    child = child_of(rng.choice(FAMILY))
    children = [child]
    if rng.random() < 0.05:
        children.append([rng.choice(GIVEN)] + child[1:])
    if rng.random() < 0.05:
        children.append(child[:5] + child_of(child[1])[5:])
    return children


def with_slip(cells):
    field = rng.choice([0, 1, 3, 4, 5, 6])
    at = rng.randrange(len(cells[field]))
    return cells[:field] + [cells[field][:at] + cells[field][at + 1:]] + cells[field + 1:]


def save(name, header, rows):
    with open(name, "w", newline="") as file:
        csv.writer(file).writerows([header] + rows)


def start(rows, marks, same):
    save("births.csv", COLUMNS, rows)
    save("marks.csv", ["first", "second"], marks)
    save("same.csv", ["first", "second"], list(same))
    command = [os.environ["PROGRAM"], "births.csv", "--different", "marks.csv", "--save", "groups.csv"]
    return subprocess.run(command + (["--same", "same.csv"] if same else []), capture_output=True, text=True)


def run(rows, marks, same=()):
    """Returns the report and its groups, which have to hold each entry once and obey the clerk."""
    result = start(rows, marks, same)
    assert result.returncode == 0, result.stderr
    report = result.stdout

    to_review, _, settled, _, alone = re.split(r"^==.*", report, flags=re.M)[-5:]
    sections = {
        "review": [ids(group) for group in to_review.split("\nGroup ")[1:]],
        "alone": [[id] for id in ids(alone)],
        "settled": [listed.split(", ") for listed in re.findall(r"\[(.*)\]", settled)],
    }
    groups = [group for section in sections.values() for group in section]
    assert sorted(id for group in groups for id in group) == sorted(row[0] for row in rows)
    group_of = {id: number for number, group in enumerate(groups) for id in group}
    assert all(group_of[a] != group_of[b] for a, b in marks)
    assert all(group_of[a] == group_of[b] for a, b in same)
    check_table(rows, sections)
    return report, groups


def check_table(rows, sections):
    position = {row[0]: at for at, row in enumerate(rows)}
    lines = [None] * len(rows)
    for status, groups in sections.items():
        for group in groups:
            first = min(group, key=position.get)
            for id in group:
                lines[position[id]] = f"{id},{first},{status}\n"
    with open("groups.csv", newline="") as file:
        assert file.read() == "id,group,status\n" + "".join(lines)


def ids(text):
    return re.findall(r"^  (?!confirmed:)(\S+)", text, re.M)


def chain(ids):
    return list(zip(ids, ids[1:]))


def look_like_twins(a, b):
    """Whether two copies' given names, which each lost a letter, are more than one slip apart."""
    a, b = a[0].lower(), b[0].lower()
    unlike = [(x, y) for x, y in zip(a, b) if x != y]
    is_swap = any(a[:at] + a[at + 1] + a[at] + a[at + 2:] == b for at in range(len(a) - 1))
    return len(a) == len(b) and len(unlike) > 1 and not is_swap


def finds_the_true_people(family_count):
    rows, marks, people, ties = [], [], [], []
    for number in range(family_count):
        children = family()
        for index, child in enumerate(children):
            versions = [child] + [with_slip(child) for _ in range(rng.choice([0] * 8 + [1, 2]))]
            people.append([f"{number}-{index}-{version}" for version in range(len(versions))])
            rows += [[id] + cells for id, cells in zip(people[-1], versions)]
            if len(versions) == 3 and look_like_twins(versions[1], versions[2]):
                ties.append(people[-1])
        # No score can tell apart twins whose names are nearly the same, so a clerk marks those.
        twins = len(children) > 1 and children[0][1:] == children[1][1:]
        if twins and sum(a != b for a, b in zip(children[0][0], children[1][0])) <= 2:
            first, second = people[-len(children):][:2]
            marks += [[a, b] for a in first for b in second]

    rng.shuffle(rows)
    report, groups = run(rows, marks)

    # A clerk who knows the true people confirms them, and marks every close call between two.
    person_of = {id: number for number, person in enumerate(people) for id in person}
    same = [pair for person in people for pair in chain(person)]
    calls = [ids(call) for call in re.findall(r"^Close call .*\n(.*\n.*)", report, re.M)]
    answers = [[a, b] for a, b in calls if person_of[a] != person_of[b]]
    second_report, second_groups = run(rows, marks + answers, same)
    assert sorted(map(sorted, second_groups)) == sorted(people)
    assert "== Groups to review: 0 ==\n\n== Close calls: 0 ==" in second_report

    # Copies that look like twins score 75, and each scores 95 with the original. That's a tie, so
    # one of the two is left out of the group.
    alone = {group[0] for group in groups if len(group) == 1}
    for person in ties:
        people.append([person.pop(1 if person[1] in alone else 2)])
    assert sorted(map(sorted, groups)) == sorted(people)
    assert "\nSplit: " in report


def takes_apart_one_long_chain(length):
    """Twins and cousins alternate, so that the old module makes them all one group."""
    rows, child = [], child_of("Berg")
    for number in range(length):
        unlike = f"{number}x{number}"
        if number % 2:
            child = [unlike] + child[1:]
        else:
            child = child[:5] + [unlike, unlike]
        rows.append([f"C{number}"] + child)

    report, groups = run(rows, [])
    assert "== Old mergers: 1 ==" in report and len(groups) == length


def divides_one_large_clump(size):
    child = child_of("Berg")
    _, groups = run([[f"S{number}"] + child for number in range(size)], [["S0", "S1"]])
    assert sorted(map(len, groups)) == [1, size - 1]


def keeps_many_copies_of_twins_apart(copies):
    """One mark does what a mark for every pair does. Each of those tells the same two names apart,
    so the second run wouldn't finish if it went through the copies again for each."""
    child = child_of("Berg")
    jans, jons = ([f"{name}{number}" for number in range(copies)] for name in ["Jan", "Jon"])
    rows = [[id, id[:3]] + child[1:] for id in jans + jons]
    rng.shuffle(rows)
    for marks in [["Jan0", "Jon0"]], [[a, b] for a in jans for b in jons]:
        report, groups = run(rows, marks)
        assert sorted(map(sorted, groups)) == [sorted(jans), sorted(jons)]
        assert report.count("cut: marked as different people") == len(marks)
        assert report.count("cut: a mark tells these names apart") == copies * copies - len(marks)


def weighs_many_copies_against_each_other(scale):
    """The entries for "J." fit both marked twins, and the evidence is for the one with more copies."""
    child = child_of("Berg")
    counts = {"J.": 5 * scale, "Jack": 2 * scale, "Jill": 6 * scale}
    vague, jacks, jills = ([f"{name}{number}" for number in range(count)] for name, count in counts.items())
    rows = [[id, id.rstrip("0123456789")] + child[1:] for id in vague + jacks + jills]
    _, groups = run(rows, [["Jack0", "Jill0"]])
    assert groups == [vague + jills, jacks]


def keeps_large_confirmed_sets_whole(copies):
    """The twins' copies are confirmed, with one misspelt as the other twin and one unlike either."""
    child = child_of("Berg")
    jans, jons = ([f"{name}{number}" for number in range(copies)] for name in ["Jan", "Jon"])
    rows = [[id, id[:3]] + child[1:] for id in jans + jons]
    rows += [["Misspelt", "Jon"] + child[1:], ["Unlike"] + child_of("Holm")]
    rng.shuffle(rows)
    jans += ["Misspelt", "Unlike"]
    report, groups = run(rows, [["Jan0", "Jon0"]], chain(jans) + chain(jons[: copies // 2]))
    assert sorted(map(sorted, groups)) == [sorted(jans), sorted(jons)]
    assert "== Groups to review: 1 ==" in report and "== Settled groups: 1 ==" in report


def shows_every_mistyped_confirmation(count):
    """Each confirmation is of two strangers, and is written in both orders."""
    rows = [[f"C{number}"] + child_of(rng.choice(FAMILY)) for number in range(2 * count)]
    same = [(f"C{number}", f"C{number + count}") for number in range(count)]
    report, _ = run(rows, [], same + [(b, a) for a, b in same])
    shown = re.findall(r"^Confirmation .*\n(.*)\n(.*)", report, re.M)
    expected = [(" ".join(a), " ".join(b)) for a, b in zip(rows, rows[count:])]
    assert sorted(tuple(" ".join(line.split()) for line in pair) for pair in shown) == sorted(expected)


def prints_all_of_a_long_contradiction(length):
    rows = [[f"C{number}"] + child_of("Berg") for number in range(length)]
    in_order = [row[0] for row in rows]
    result = start(rows, [[in_order[-1], in_order[0]]], chain(in_order))
    assert (result.returncode, result.stdout) == (1, "")
    assert result.stderr.endswith(f": {' = '.join(in_order)}\n"), result.stderr[-200:]


finds_the_true_people(int(sys.argv[1]) if len(sys.argv) > 1 else 70_000)
takes_apart_one_long_chain(3000)
divides_one_large_clump(1000)
keeps_many_copies_of_twins_apart(500)
weighs_many_copies_against_each_other(80)
keeps_large_confirmed_sets_whole(500)
prints_all_of_a_long_contradiction(100_000)
shows_every_mistyped_confirmation(10_000)
