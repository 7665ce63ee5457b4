import ./letters { fold }

test "a folded text has only basic hyphens, and has lost none" {
  for hyphen in basic { expect fold("{hyphen}") == "{hyphen}" }
  for hyphen in variants { expect basic.any(folded => fold("{hyphen}") == "{folded}") }
}
