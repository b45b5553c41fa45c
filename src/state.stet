// The stored data. Each change is synced to disk before its response is sent.
import server/saved_state { Tx }
import server/store
import ./layout { Layout }

const layout_key = "hall"

pub type State {
  // This has one row at most. A plain field would be copied by every change.
  layouts: store.Table<Text, Frozen<Layout>> = store.Table(),
}

pub State is store.Tables

pub const database = saved_state.Database<State>.new()

// The hall is empty until a supervisor describes it.
pub fn State.layout(self) -> Frozen<Layout> {
  @layouts.get(layout_key) else Frozen.of(Layout.empty())
}

pub fn State.replace_layout(edit self, take layout: Layout) {
  @layouts.put(layout_key, Frozen.of(layout))
}

pub State is saved_state.Stored {
  fn rules(_before: State, _after: State, edit _tx: Tx) {}
}
