import ./schooling { branch, curb, lake, puddle, schooled_in, with_ducks }

fn quirks_of(memory: Memory) -> List<Quirk> { notes_on(memory).map(note => note.quirk) }

test "a puppy has every dangerous habit, and no timid one" {
  expect quirks_of(Memory()) == [Quirk.swims, :leaps, :never_looks_up, :forgets_height]
}

test "each narrow education leaves its own mark" {
  expect quirks_of(schooled_in([lake(80)]))
    == [Quirk.leaps, :never_looks_up, :forgets_height, :balks_at_puddles]
  expect quirks_of(schooled_in([branch(150, :pip), branch(160, :pip)]))
    == [Quirk.swims, :leaps, :forgets_height]
  expect quirks_of(schooled_in([curb(30), branch(140, :pip)]))
    == [Quirk.swims, :balks_at_curbs, :balks_at_branches]
  expect quirks_of(schooled_in([with_ducks(lake(40)), puddle(8)])).has(:minds_ducks)
}

test "a full education leaves none" { expect quirks_of(schooled_in(practice_scenes())).is_empty() }
