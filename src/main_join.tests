// Runs the command with --join.
import server/scenarios { CommandResult, read_file, run_command }
import ./command { fetched, pulled, with_timeline }
import ./otio_samples {
  Scan, at_speed, disabled, episode, gap, movie, range, shot, stack, time, track, transition,
  trimmed, trimmed_by, untrimmed_clip, with_ramp,
}

// With 12 spare frames at each end, A's two ranges have 28 frames between them.
fn cutting_back() -> Text {
  episode([track([shot("A", 1100, 48), shot("B", 1100, 48), shot("A", 1200, 48)])])
}

test "--join fetches two ranges as one if at most that many frames lie between them"
    with scenarios {
  with_timeline(cutting_back(), () => {
    expect run_command("in.otio out --join 28") == CommandResult {
      stdout: "144 frames at 24 fps, 3 events, 0 effects to rebuild, 2 ranges to fetch\n",
    }

    expect pulled() == [
      "A,file:///cam/A.mxf,24,00:00:45:08,00:00:52:12,88,172,12,12",
      "B,file:///cam/B.mxf,24,00:00:45:08,00:00:48:08,88,72,12,12",
    ]
    expect run_command("in.otio apart {each("--join 27", "--join 0", "")}".trim()).stdout
      == "144 frames at 24 fps, 3 events, 0 effects to rebuild, 3 ranges to fetch\n"
  })
}

test "a joined range may join the next, wherever each is used in the episode" with scenarios {
  with_timeline(
    episode([track([1300, 1240, 1400, 1270].map(start => shot("A", start, 20)))]),
    () => {
      expect run_command("in.otio out --join 10 --handles 0").stdout
        == "80 frames at 24 fps, 4 events, 0 effects to rebuild, 2 ranges to fetch\n"
      expect fetched() == "A@240+80 A@400+20"
    },
  )
}

test "a range for an effect is joined like any other" with scenarios {
  with_timeline(episode([track([shot("A", 1100, 24), at_speed(shot("A", 1200, 24), 2.0)])]), () => {
    expect run_command("in.otio out --join 52 --layers").stdout
      == "48 frames at 24 fps, 2 events, 1 effect to rebuild, 1 range to fetch, 1 layer with 1 event\n"
    expect fetched() == "A@88+171"
  })
}

test "a joined range has the spare frames of its first and last parts" with scenarios {
  file = episode([track([shot("A", 1002, 10), shot("B", 1100, 10), shot("A", 1990, 5)])])
  with_timeline(file, () => {
    expect run_command("in.otio out --join 1000000000").stdout
      == "25 frames at 24 fps, 3 events, 0 effects to rebuild, 2 ranges to fetch\n"
    expect pulled()[0] == "A,file:///cam/A.mxf,24,00:00:41:16,00:01:23:08,0,1000,2,5"
  })
}

test "--join counts the recording's own frames" with scenarios {
  filmed = untrimmed_clip("H", movie("file:///cam/H.mxf", range(1000, 1000, 48.0)))
  shots = [1100.0, 1200.0, 1299.0].map(start => trimmed_by(filmed, time(start, 48.0), time(24.0)))
  with_timeline(episode([track(shots)]), () => {
    expect run_command("in.otio out --join 52 --handles 0").stdout
      == "72 frames at 24 fps, 3 events, 3 effects to rebuild, 2 ranges to fetch\n"
    expect fetched() == "H@100+47 H@200+146"
  })
}

test "--join has the same limits as --handles" with scenarios {
  with_timeline(cutting_back(), () => {
    refused = run_command("in.otio out --join {each("-1", "1000000001", "1.5")}")
    expect refused.exit_code == 2 and refused.stdout == "" and refused.stderr.contains("--join")
  })
}

test "--join never fetches footage that an opaque clip hides" with scenarios {
  (long, cutaway) = (shot("A", 1100, 148), track([gap(48), shot("B", 1100, 52)]))
  story = track([shot("A", 1100, 48), gap(52), shot("A", 1200, 48)])
  unseen = track([gap(60), shot("A", 1170, 1)])
  ramped = with_ramp(stack([unseen]))
  (lower, options, ranges) = each(
    (long, "", "A@88+72 A@188+72"),
    (long, "--handles 26", "A@74+200"),  // The spare frames meet, as they do without --join.
    (stack([story, unseen]), "", "A@88+72 A@188+72"),
    // Those are spare frames.
    (stack([story, track([gap(60), shot("A", 1150, 10)])]), "", "A@88+172"),
    (stack([story, disabled(unseen)]), "", "A@88+172"),
    (stack([story, track([gap(60), trimmed(ramped, 0, 10)])]), "", "A@88+72 A@188+72"),
  )
  with_timeline(episode([lower, cutaway]), () => {
    expect run_command("in.otio out --join 1000 {options}".trim()).exit_code == 0
    expect fetched().starts_with("{ranges} B")
  })
}

test "--join doesn't join a take across a cutaway that fades in and out" with scenarios {
  cutaway = track([gap(24), transition(6, 6), shot("B", 1100, 48), transition(6, 6), gap(24)])
  with_timeline(episode([track([shot("A", 1100, 96)]), cutaway]), () => {
    expect run_command("in.otio out --join 100").stdout
      == "96 frames at 24 fps, 3 events, 0 effects to rebuild, 3 ranges to fetch\n"
    expect (read_file("out/cuts.edl") else "").count(" D    012 ") == 2
    expect fetched() == "A@88+54 A@154+54 B@82+84"
  })
}

test "--join never fetches what's skipped between a cover inside a nest and one outside it"
    with scenarios {
  fast = at_speed(shot("A", 1000, 4), 10.0)
  (inside, outside, events) = each((1, 2, 3), (2, 1, 4))  // In the first, B runs on unbroken.
  nest = stack([track([fast]), track([gap(inside), shot("B", 1000, 1)])])
  with_timeline(episode([track([nest]), track([gap(outside), shot("B", 1001, 1)])]), () => {
    expect run_command("in.otio out --handles 10 --join 9") == CommandResult {
      stdout: "4 frames at 24 fps, {events} events, 2 effects to rebuild, 3 ranges to fetch\n",
    }

    expect fetched() == "A@0+11 A@20+21 B@0+12"
  })
}

test "--join never fetches hidden images, even if their clip has no available_range"
    with scenarios {
  scan = untrimmed_clip("R", Scan {}.media(range(0, 1000)))
  unmeasured = trimmed(untrimmed_clip("R", Scan {}.media("null")), 150, 20)
  story = track([trimmed(scan, 100, 20), trimmed(scan, 200, 20)])
  with_timeline(episode([track([unmeasured]), story]), () => {
    expect run_command("in.otio out --join 100").stdout
      == "40 frames at 24 fps, 2 events, 0 effects to rebuild, 2 ranges to fetch\n"
    expect fetched() == "R1@88+44 R1@188+44"
  })
}

test "--join takes a movie whose URL has a `#` for each digit to name those images" with scenarios {
  (seen, unmeasured) = each(
    (Scan {}.media(range(0, 1000)), movie("/scans/R1.####.dpx", "null")),
    (movie("/scans/R1.####.dpx", range(0, 1000)), Scan {}.media("null")),
  )
  story = track([100, 200].map(start => trimmed(untrimmed_clip("R", seen), start, 20)))
  with_timeline(episode([trimmed(untrimmed_clip("R", unmeasured), 150, 20), story]), () => {
    expect run_command("in.otio out --join 100").stdout.ends_with(", 2 ranges to fetch\n")
  })
}
