#!/usr/bin/env python3
"""Plays each example's SVG as a browser would, knowing nothing of the program but its output."""
import collections
import os
import pathlib
import re
import subprocess
import xml.etree.ElementTree as ElementTree

EXAMPLES = pathlib.Path(__file__).resolve().parent.parent / "examples"
SVG = "{http://www.w3.org/2000/svg}"


def beans(*arguments):
    return subprocess.check_output([os.environ["PROGRAM"], *map(str, arguments)], text=True)


def numbers(text):
    return [float(number) for number in re.findall(r"-?\d+(?:\.\d+)?", text)]


def by_id(root, name):
    return root.find(f".//*[@id='{name}']")


def finished_pixels(root, source):
    """Returns each cell's color, having checked that it quotes a line that lays something."""
    colors = {}
    for path in by_id(root, "pixels"):
        line, sentence = re.fullmatch(r"Line (\d+): (.*)", path.findtext(SVG + "title")).groups()
        assert source[int(line) - 1].strip() == sentence and sentence.startswith("Lay "), sentence
        for left, top, width in re.findall(r"M(\d+) (\d+)h(\d+)", path.get("d")):
            for x in range(int(left), int(left) + int(width)):
                assert (x, int(top)) not in colors
                colors[x, int(top)] = path.get("fill")
    return colors


def play(circle, animations, color):
    """Returns where a bean rests, as an offset from its home, and its color. It mustn't jump."""
    at, resting, free_at = (0, 0), (0, 0), 0
    for animation in animations:
        begin = numbers(animation.get("begin"))[0]
        if animation.tag == SVG + "set":
            if animation.get("attributeName") == "fill":
                color = animation.get("to")
            continue
        x, y, _, _, right, down = numbers(animation.get("path"))
        assert begin >= free_at, f"{circle.get('id')} makes two hops at once"
        assert (x, y) == at and (begin == free_at or at == resting), f"{circle.get('id')} jumps"
        at, free_at = (x + right, y + down), begin + numbers(animation.get("dur"))[0]
        if animation.get("fill") == "freeze":
            resting = at
    assert at == resting
    return resting, color


def watch(example):
    source = example.read_text().splitlines()
    brought = sum(int(count.replace(",", ""))
                  for line in source for count in re.findall(r"[Bb]rings? ([\d,]+) beans", line))
    root = ElementTree.fromstring(beans("draw", example))

    paints = {element.get(name) for element in root.iter() for name in ("fill", "stroke", "to")}
    assert len(paints - {None, "none", "freeze", "inline"}) == 8, paints

    pixels = finished_pixels(root, source)
    assert pixels == finished_pixels(ElementTree.fromstring(beans("draw", example, "--still")), source)
    assert len(pixels) + len(by_id(root, "unspent")) == brought

    animations = collections.defaultdict(list)
    for element in by_id(root, "replay"):
        animations[element.get("href")].append(element)
        if element.get("display") == "none":
            _, pouch, _, mat, _ = (text.text.replace(",", "") for text in element.iter(SVG + "text"))
            assert int(pouch) + int(mat) == brought

    left, top, scale = numbers(root.find(".//*[@id='pixels']/..").get("transform"))
    circles, landed = by_id(root, "beans"), []
    assert len(circles) == brought
    for circle in circles:
        (right, down), color = play(circle, animations["#" + circle.get("id")], circles.get("fill"))
        if (right, down) != (0, 0):
            x, y = float(circle.get("cx")) + right, float(circle.get("cy")) + down
            landed.append((((x - left) // scale, (y - top) // scale), color))
    assert sorted(landed) == sorted(pixels.items()), "the replay doesn't end in the picture"


examples = sorted(EXAMPLES.glob("*.beans"))
assert examples
for example in examples:
    watch(example)
