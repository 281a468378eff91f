#!/usr/bin/env python3
"""Plays the animated SVG as a viewer would, and compares it with still pictures of the scene."""
import os
import re
import subprocess
from bisect import bisect_right
from xml.etree import ElementTree

LENGTH = 7  # This isn't a whole number of waves.
SCENE = f"""
length {LENGTH}
cutout raft at 100 300
  deck 60 at -10
cutout girl at 40 290
  leg tan 4 from 0 -20 to 0 0
  arm right tan 4 from 8 -50 to 20 -30 reach 50
cutout ball at 70 270
  circle red 0 -5 5
  floats 4
water blue at 300
at 0.7 girl picks up ball
at 1 girl steps aboard raft
at 1.2 raft moves by 300 0 in 4
at 1.6 girl walks by 40 0 in 1
at 2 raft turns to 15 in 2
at 2.5 girl turns around
at 3.2 girl lets go of ball
"""


def draw(*options):
    svg = subprocess.check_output([os.environ["PROGRAM"], "-", *options], input=SCENE.encode())
    return [element for element in ElementTree.fromstring(svg).iter() if not is_player(element)]


def is_player(element):
    return "keyTimes" in element.attrib


def numbers(text):
    return [float(number) for number in re.findall(r"-?[\d.]+", text)]


def shown(element, attribute, time):
    player = next(filter(is_player, element), None)
    if player is None:
        return numbers(element.get(attribute))

    assert player.get("attributeName") == attribute
    assert element.get(attribute).startswith(player.get("type", "M"))
    times = numbers(player.get("keyTimes"))
    values = [numbers(value) for value in player.get("values").split(";")]
    assert len(times) == len(values) and times == sorted(set(times))
    assert times[0] == 0 and times[-1] == 1

    progress = time / numbers(player.get("dur"))[0] % 1
    key = bisect_right(times, progress)
    share = (progress - times[key - 1]) / (times[key] - times[key - 1])
    return [a + (b - a) * share for a, b in zip(values[key - 1], values[key])]


def is_leg(element):
    return element.get("transform", "").startswith("rotate") and element[-1].tag.endswith("path")


animation = draw()
for tick in [*range(0, LENGTH * 100, 10), 69, 71, 99, 101, 319, 321]:
    time = tick / 100
    for moving, still in zip(animation, draw("--at", str(time)), strict=True):
        tolerance = 0.51 if is_leg(still) else 0.06
        for attribute in {"transform", "d"} & set(still.attrib):
            for showing in range(3):
                played = shown(moving, attribute, time + showing * LENGTH)
                for a, b in zip(played, numbers(still.get(attribute)), strict=True):
                    assert abs(a - b) <= tolerance, (time, showing, still.attrib, played)
