// The state that all connections share. Each tutor has one group, which goes by the tutor's name.
import shared_state { SharedState, Table, Visitor }
import tasks
import ./edition { Edition }
import ./refusal { Refusal }
import ./story { Story }

const story_changed = tasks.Notify.new()

pub shared port Shared = SharedState<Groups>

pub type Groups { stories: Table<Text, Story> = Table() }

fn Groups.visit_tables(edit self, edit visitor: Visitor) { @stories.visit(edit visitor) }

pub fn new() -> SharedState<Groups> { shared_state.new(Groups {}, Groups.visit_tables) }

// Replaces whatever the group was reading.
fn Groups.begin_story(edit self, group: Str, name: Str, original: Frozen<Edition>) {
  claim @is_same_except(old self, group)

  // A new number is what tells the last story's learners that it has ended.
  claim @stories.get(group) is some(begun)
    and identical(begun.original, original)
    and begun.place is none
    and if (old self).stories.get(group) is some(earlier) { begun.number > earlier.number }

  number = (@stories.get(group)?.number else 0) + 1
  @stories.put(group, Story(number, name, original))
}

fn Groups.change_story<R: Owned>(
  edit self,
  group: Str,
  change: pure fn(edit Story) -> R fails Refusal,
) -> (Story, R) {
  claim @is_same_except(old self, group)
  claim if succeeds { identical(@stories.get(group), some(result.0)) }

  edit current = @stories.get_to_edit(group) else fail Refusal.no_story
  outcome = change(edit current)
  (current, outcome)
}

spec fn Groups.is_same_except(self, before: Groups, group: Str) -> Bool {
  every other: Text {
    other == group or identical(@stories.get(other), before.stories.get(other))
  }
}

pub fn begin_story(group: Str, name: Str, original: Frozen<Edition>) {
  claim before Groups.begin_story(_, changed, _, _) { changed == group }

  shared_state.change(Shared, (groups, tx) => {
    groups.begin_story(group, name, original)
    tx.wake_all(changes_to(group))
  })
}

pub fn story_of(group: Str) -> Story? {
  claim never uses shared_state.change

  shared_state.read(Shared, groups => copy groups.stories.get(group))
}

// Changes a group's story, and returns it as that change left it, with the change's own result.
pub fn change_story<R: Owned>(
  group: Str,
  change: pure fn(edit Story) -> R fails Refusal,
) -> (Story, R) {
  claim before Groups.change_story(_, changed, _) { changed == group } except [change]

  shared_state.change(Shared, (groups, tx) => {
    tx.wake_all(changes_to(group))
    groups.change_story(group, change)
  })
}

// This is woken whenever the group's story changes or is replaced.
pub fn changes_to(group: Str) -> tasks.Notify { story_changed.derive_from_text(group) }
