// The state that all connections share. Each tutor has one group, which goes by the tutor's name.
import shared_state { SharedState, Table, Visitor }
import tasks
import ./edition { Edition }
import ./refusal { Refusal }
import ./story { Story }

const story_changed = tasks.Notify.new()

pub shared port Shared = SharedState<Groups>

pub type Groups { stories: Table<Text, Story> = Table() }

fn Groups.visit_tables(edit self, edit visitor: Visitor) { @stories.visit(edit visitor) }

pub fn new() -> SharedState<Groups> { shared_state.new(Groups {}, Groups.visit_tables) }

// Replaces whatever the group was reading.
pub fn begin_story(group: Str, name: Str, original: Frozen<Edition>) {
  shared_state.change(Shared, (groups, tx) => {
    number = (groups.stories.get(group)?.number else 0) + 1
    groups.stories.put(group, Story(number, name, original))
    tx.wake_all(changes_to(group))
  })
}

pub fn story_of(group: Str) -> Story? {
  shared_state.read(Shared, groups => copy groups.stories.get(group))
}

// Changes a group's story, and returns it as that change left it.
pub fn change_story(group: Str, change: pure fn(edit Story) fails Refusal) -> Story {
  shared_state.change(Shared, (groups, tx) => {
    edit current = groups.stories.get_to_edit(group) else fail Refusal.no_story
    change(edit current)
    tx.wake_all(changes_to(group))
    current
  })
}

// This is woken whenever the group's story changes or is replaced.
pub fn changes_to(group: Str) -> tasks.Notify { story_changed.derive_from_text(group) }
