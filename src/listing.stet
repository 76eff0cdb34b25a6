// Lists one event's rows, in the order of their keys. Each list is fixed by that event's rows
// alone, which is how src/privacy.stet knows that another event's can't change it.
import ./state { Entry, RunKey, State }

pub fn run_keys(state: State, event: Str) -> List<RunKey> {
  claim every key: RunKey {
    result.has(key) == (key.0 == event and state.runs.row(key) is not none)
  }

  claim result.strictly_sorted((key, later) => key < later)

  state.runs.all().under(event).keys()
}

pub fn entry_rows(state: State, event: Str) -> List<((Text, Text), Entry)> {
  claim every (key, entry) in result { key.0 == event and state.entries.row(key) == entry }
  claim every id: Text {
    if state.entries.row((event, id)) is some(entry) { result.has(((event, id), entry)) }
  }

  claim result.strictly_sorted((row, later) => row.0 < later.0)

  state.entries.all().under(event).to_list()
}

pub fn entry_keys_on(state: State, event: Str, course: Str) -> List<(Text, Text)> {
  claim every key: (Text, Text) {
    result.has(key)
      == (key.0 == event and state.entries.row(key) is some(entry) and entry.course == course)
  }

  claim result.strictly_sorted((key, later) => key < later)

  state.entries.all_with_key(it => it.course, (event, course)).keys()
}
