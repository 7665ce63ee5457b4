// The state that all connections share. Each tutor has one group, which goes by the tutor's name.
import shared_state { SharedState, Table, Visitor }
import ./edition { Edition }
import ./refusal { Refusal }
import ./story { Story }

pub shared port Shared = SharedState<Groups>

pub type Groups { stories: Table<Text, Story> = Table() }

fn Groups.visit_tables(edit self, edit visitor: Visitor) { @stories.visit(edit visitor) }

pub fn new() -> SharedState<Groups> { shared_state.new(Groups {}, Groups.visit_tables) }

// Replaces whatever the group was reading.
pub fn begin_story(group: Str, name: Str, original: Frozen<Edition>) {
  shared_state.change(Shared, (groups, _) => {
    number = (groups.stories.get(group)?.number else 0) + 1
    groups.stories.put(group, Story(number, name, original))
  })
}

pub fn story_of(group: Str) -> Story {
  shared_state.read(Shared, groups => copy (groups.stories.get(group) else fail Refusal.no_story))
}

// Changes a group's story, and returns it as that change left it.
pub fn change_story(group: Str, change: pure fn(edit Story) fails Refusal) -> Story {
  shared_state.change(Shared, (groups, _) => {
    edit current = groups.stories.get_to_edit(group) else fail Refusal.no_story
    change(edit current)
    current
  })
}
