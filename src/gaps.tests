import ./alignment { align }

fn gaps_between(original: Str, other: Str) -> List<Gap> { gaps_in(align(original, other).1) }

test "missing sentences come before spare ones, at the start, in the middle and at the end" {
  expect gaps_between(
    "Rain fell. The lamp went out. Dogs barked. The boat sank. Bells rang.",
    "It is night. The lamp goes out. Cats hide. Mice run. The boat sinks. We sleep.",
  ) == [:missing(0), :spare(0), :missing(2), :spare(2), :spare(3), :missing(4), :spare(5)]
}

expect gaps_between("Rain fell. Dogs barked.", "We sleep.") == [:missing(0), :missing(1), :spare(0)]
expect gaps_between("Rain fell. Dogs barked.", "Rain fell, dogs barked.").is_empty()
