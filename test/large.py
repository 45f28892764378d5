#!/usr/bin/env python3
"""Runs the built program on day-long episodes, and on very deep, tall and fast ones."""
import csv
import json
import os
import subprocess
import sys

NTSC_30 = 29.97
BLUR = {"OTIO_SCHEMA": "Effect.1", "effect_name": "Blur"}
sys.setrecursionlimit(50_000)


def time(frames, rate=24):
    return {"value": frames, "rate": rate}


def span(start, length, rate=24):
    return {"start_time": time(start, rate), "duration": time(length, rate)}


def clip(reel, start, length, effects=(), rate=24):
    return {
        "OTIO_SCHEMA": "Clip.1",
        "source_range": span(start, length, rate),
        "effects": [{"OTIO_SCHEMA": "Effect.1", "effect_name": name} for name in effects],
        "media_reference": {
            "OTIO_SCHEMA": "ExternalReference.1",
            "target_url": f"/media/{reel}.mov",
            "available_range": span(0, 100_000, rate),
        },
    }


def gap(length):
    return {"OTIO_SCHEMA": "Gap.1", "source_range": span(0, length)}


def group(schema, children):
    return {"OTIO_SCHEMA": schema, "children": children}


def sped_up(item, factor, length):
    warp = {"OTIO_SCHEMA": "LinearTimeWarp.1", "time_scalar": factor}
    return {**item, "source_range": span(0, length), "effects": [warp]}


def flatten(name, tracks, *options):
    timeline = {"OTIO_SCHEMA": "Timeline.1", "tracks": group("Stack.1", tracks)}
    with open(f"{name}.otio", "w") as file:
        file.write(json.dumps(timeline))
    command = [os.environ["PROGRAM"], f"{name}.otio", name, *options]
    return subprocess.run(command, check=True, stdout=subprocess.PIPE, text=True).stdout


def reels(name):
    with open(f"{name}/pulls.csv") as file:
        return {row["reel"] for row in csv.DictReader(file)}


# 23 hours and 58 minutes of shots. Each has a hidden take, a dissolve into it and a keyed insert.
shots = 20_700
dissolve = {
    "OTIO_SCHEMA": "Transition.1",
    "transition_type": "SMPTE_Dissolve",
    "in_offset": time(5),
    "out_offset": time(5),
}
hidden = [clip(f"H{shot}", 0, 100) for shot in range(shots)]
story = [item for shot in range(shots) for item in (dissolve, clip(f"A{shot}", 50, 100))][1:]
keyed = [item for shot in range(shots) for item in (gap(40), clip("K", 0, 20, ["Key"]), gap(40))]
summary = flatten("day", [group("Track.1", items) for items in (hidden, story, keyed)])
assert summary == (
    "2,070,000 frames at 24 fps, 62,100 events, 20,700 effects to rebuild, 20,701 ranges to fetch\n"
), summary
assert reels("day") == {"K"} | {f"A{shot}" for shot in range(shots)}

# Under a day-long key, all of those shots are one effect, and all of their dissolves are kept.
overlay = [clip("Logo", 0, 100_000, ["Key"]) for _ in range(21)]
overlay = {**group("Track.1", overlay), "source_range": span(0, 100 * shots), "effects": [BLUR]}
tracks = [group("Track.1", items) for items in (hidden, story, keyed)] + [overlay]
summary = flatten("layered", tracks, "--layers")
assert summary.endswith(
    "1 effect to rebuild, 20,702 ranges to fetch, 3 layers with 41,421 events\n"
), summary
with open("layered/layer1.edl") as file:
    assert sum(" D    010 " in line for line in file) == shots - 1

nest = clip("A", 0, 1000)
for _ in range(1000):
    nest = group("Stack.1", [group("Track.1", [nest])])
summary = flatten("deep", [nest])
assert summary.startswith("1,000 frames at 24 fps, 1 event,"), summary

# The speeds of a thousand nests multiply to 1, by way of numbers that no machine word holds.
nest = clip("A", 0, 1)
for factor in [0.001] * 500 + [1000] * 500:
    nest = sped_up(group("Stack.1", [nest]), factor, 1)
flatten("deep_layers", [nest], "--layers")
with open("deep_layers/layer1.edl") as file:
    assert "M2   A        024.0 00:00:00:00\n" in file.read()

tall = [clip(f"K{layer}", 0, 1000, ["Key"]) for layer in range(1000)]
summary = flatten("tall", tall)
assert summary.endswith("1 effect to rebuild, 1,000 ranges to fetch\n"), summary
summary = flatten("tall_layers", tall, "--layers")
assert summary.endswith(", 1,000 layers with 1,000 events\n"), summary
assert len(os.listdir("tall_layers")) == 1003

# 23 hours at ten times the speed. Every 100 frames, it passes over a clip that hides the one below.
below = [clip(f"A{take}", 0, 100_000) for take in range(20)]
above = [item for _ in range(20_000) for item in (gap(95), clip("B", 0, 3), gap(2))]
nest = group("Stack.1", [group("Track.1", below), group("Track.1", above)])
flatten("fast", [sped_up(nest, 10, 200_000)], "--handles", "0")
with open("fast/pulls.csv") as file:
    ranges = [(int(row["offset"]) % 100, row["frames"]) for row in csv.DictReader(file)]
assert ranges == [(0, "91")] * 20_000, ranges[:5]

# There's hidden footage between each of those ranges and the next, so none is joined.
summary = flatten("fast_joined", [sped_up(nest, 10, 200_000)], "--handles", "0", "--join", "1000")
assert summary.endswith(", 20,000 ranges to fetch\n"), summary

# 23 hours and 58 minutes that keep cutting back to one take, over a hidden track. That plays a frame
# from every tenth gap between the take's ranges, and has 20,700 clips of its own.
story = [item for shot in range(shots) for item in (clip("A", 4 * shot, 1), clip("B", 0, 99))]
under = [clip("A", 4 * shot + 2, 1) if shot % 10 == 9 else gap(1) for shot in range(shots)]
under = [item for shot in range(shots) for item in (under[shot], clip(f"H{shot}", 0, 99))]
tracks = [group("Track.1", under), group("Track.1", story)]
summary = flatten("joined", tracks, "--handles", "0", "--join", "1000000000")
assert summary.endswith(", 2,071 ranges to fetch\n"), summary
assert reels("joined") == {"A", "B"}

# The only hidden frame is under a thousand layers, or inside a thousand nests.
apart = group("Track.1", [clip("A", 0, 500), clip("A", 600, 500)])
nest = group("Stack.1", [clip("A", 550, 1), apart])
for _ in range(1000):
    nest = group("Stack.1", [group("Track.1", [nest])])
for name, tracks in ("tall_joined", [clip("A", 550, 1)] + [apart] * 1000), ("deep_joined", [nest]):
    summary = flatten(name, tracks, "--join", "100")
    assert summary.endswith(", 2 ranges to fetch\n"), summary


def behind_proxy(shot):
    """The shot with no trim, which takes its times from an active proxy."""
    original = shot["media_reference"]
    proxy = {**original, "target_url": "/proxy.mov", "available_range": shot["source_range"]}
    return {
        "OTIO_SCHEMA": "Clip.2",
        "effects": shot["effects"],
        "media_references": {"proxy": proxy, "original": original},
        "active_media_reference_key": "proxy",
    }


# 23 hours and 33 minutes of drop-frame, from non-drop cameras. Every other shot is an effect.
shots = 62_000
takes = [clip(f"A{shot}", shot, 41, ["Key"] * (shot % 2), NTSC_30) for shot in range(shots)]
options = ["--drop-frame", "--non-drop-cameras", "--media", "original"]
summary = flatten("proxies", [group("Track.1", [behind_proxy(take) for take in takes])], *options)
assert summary == (
    "2,542,000 frames at 29.970 fps, 62,000 events, 31,000 effects to rebuild, "
    "62,000 ranges to fetch\n"
), summary
assert reels("proxies") == {f"A{shot}" for shot in range(shots)}
with open("proxies/cuts.edl") as file:
    assert sum(line.startswith("FCM") for line in file) == shots + 1


def behind_offline_proxy(shot):
    """41 frames of a signed link, trimmed at 10:00:00:00 of a proxy at 30 that gives no rate."""
    original = {
        "OTIO_SCHEMA": "ExternalReference.1",
        "target_url": f"https://store.example/A{shot}.mxf?sig=a/b.c",
        "available_range": span(1_078_920, 41, NTSC_30),
    }
    return {
        "OTIO_SCHEMA": "Clip.2",
        "source_range": {"start_time": time(1_080_000, 30), "duration": time(41, NTSC_30)},
        "media_references": {"proxy": {"OTIO_SCHEMA": "MissingReference.1"}, "original": original},
        "active_media_reference_key": "proxy",
    }


# As long again, from drop-frame cameras that have just the frames from 10:00:00;00.
takes = [behind_offline_proxy(shot) for shot in range(shots)]
flatten("offline", [group("Track.1", takes)], "--drop-frame", "--media", "original")
assert reels("offline") == {f"A{shot}" for shot in range(shots)}


def images(first, start, available):
    media = {
        "OTIO_SCHEMA": "ImageSequenceReference.1",
        "target_url_base": "/scans",
        "name_prefix": "R1.",
        "name_suffix": ".dpx",
        "start_frame": first,
        "available_range": available,
    }
    trim = span(start, 41, NTSC_30)
    return {"OTIO_SCHEMA": "Clip.1", "source_range": trim, "media_reference": media}


# 31,000 sequences with one name, over as many hidden clips of it that have no range.
extent = span(0, 200, NTSC_30)
story = [images(200 * shot, start, extent) for shot in range(31_000) for start in (0, 100)]
under = [images(1, 50, None)] * 31_000
summary = flatten("scans", [group("Track.1", under), group("Track.1", story)], "--join", "100")
assert summary.endswith(", 62,000 ranges to fetch\n"), summary
